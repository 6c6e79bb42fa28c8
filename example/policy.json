{
  "gifts": "take_back",
  "exempt_kinds": ["Season Pass"],
  "min_percent": 10,
  "write_off_up_to": 20,
  "max_debt": 250
}
