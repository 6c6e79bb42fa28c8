{"purchase":"n10","payer":"ann","coins":20,"bad_faith":["cy"],"totals":{"coins_removed":20,"value_revoked":0,"debt":0,"written_off":0},"removals":[{"player":"ann","coins":20}],"revocations":[],"shortfalls":[],"trail":[9]}
{"purchase":"n18","payer":"ann","coins":19,"bad_faith":["ann","bob","cy"],"totals":{"coins_removed":7,"value_revoked":4,"debt":8,"written_off":0},"removals":[{"player":"ann","coins":5},{"player":"cy","coins":2}],"revocations":[{"player":"cy","item":"n23","kind":"gear","value_revoked":4,"coins_refunded":0,"returned":[]}],"shortfalls":[{"coins":8,"cause":{"reason":"spent","player":"ann"}}],"trail":[13,14,15,16]}
{"purchase":"n45","payer":"cy","coins":15,"bad_faith":["ann"],"totals":{"coins_removed":0,"value_revoked":7,"debt":1,"written_off":7},"removals":[],"revocations":[{"player":"ann","item":"n70","kind":"gear","value_revoked":2,"coins_refunded":0,"returned":[]},{"player":"ann","item":"n67","kind":"pass","value_revoked":3,"coins_refunded":0,"returned":["n26"]},{"player":"ann","item":"n40","kind":"gear","value_revoked":2,"coins_refunded":0,"returned":[]}],"shortfalls":[{"coins":2,"cause":{"reason":"small_share","player":"ann","item":"n74"}},{"coins":6,"cause":{"reason":"traded_away","player":"bob"}}],"trail":[32,36,38,40,44,45,48,51,54]}
{"purchase":"n77","payer":"bob","coins":5,"bad_faith":["ann"],"totals":{"coins_removed":0,"value_revoked":1,"debt":4,"written_off":0},"removals":[],"revocations":[{"player":"ann","item":"n92","kind":"gear","value_revoked":1,"coins_refunded":0,"returned":[]}],"shortfalls":[{"coins":4,"cause":{"reason":"consumed","player":"bob","item":"n78"}}],"trail":[56,57,58,68,77]}
{"purchase":"n37","payer":"ann","coins":14,"bad_faith":[],"totals":{"coins_removed":0,"value_revoked":0,"debt":14,"written_off":0},"removals":[],"revocations":[],"shortfalls":[{"coins":14,"cause":{"reason":"traded_away","player":"bob"}}],"trail":[26,27,28,33,35,36,38,40]}
{"purchase":"n96","payer":"cy","coins":13,"bad_faith":["ann","cy"],"totals":{"coins_removed":0,"value_revoked":2,"debt":11,"written_off":0},"removals":[],"revocations":[{"player":"ann","item":"n109","kind":"gear","value_revoked":1,"coins_refunded":0,"returned":["n83","n51"]},{"player":"ann","item":"n38","kind":"gear","value_revoked":1,"coins_refunded":6,"returned":["n25"]}],"shortfalls":[{"coins":7,"cause":{"reason":"consumed","player":"cy","item":"n97"}},{"coins":4,"cause":{"reason":"spent","player":"ann"}}],"trail":[72,73,76,79,82,84,85,90]}
{"purchase":"n105","payer":"cy","coins":3,"bad_faith":["ann","bob"],"totals":{"coins_removed":1,"value_revoked":2,"debt":0,"written_off":0},"removals":[{"player":"bob","coins":1}],"revocations":[{"player":"ann","item":"n119","kind":"gear","value_revoked":0,"coins_refunded":3,"returned":[]},{"player":"ann","item":"n111","kind":"pass","part_of":"n119","value_revoked":2,"coins_refunded":3,"returned":["n62","n57"]}],"shortfalls":[],"trail":[80,81,86,91,92,96]}
{"purchase":"n136","payer":"ann","coins":18,"bad_faith":["ann","bob"],"totals":{"coins_removed":2,"value_revoked":1,"debt":15,"written_off":0},"removals":[{"player":"bob","coins":2}],"revocations":[{"player":"ann","item":"n145","kind":"gear","value_revoked":1,"coins_refunded":2,"returned":[]}],"shortfalls":[{"coins":5,"cause":{"reason":"traded_away","player":"cy"}},{"coins":3,"cause":{"reason":"exempt","player":"ann","item":"n163"}},{"coins":7,"cause":{"reason":"spent","player":"ann"}}],"trail":[103,111,113,114,118,120,124,125,126,127,129,130,135]}
{"purchase":"n170","payer":"ann","coins":19,"bad_faith":[],"totals":{"coins_removed":0,"value_revoked":12,"debt":7,"written_off":0},"removals":[],"revocations":[{"player":"ann","item":"n177","kind":"gear","value_revoked":12,"coins_refunded":0,"returned":[]}],"shortfalls":[{"coins":6,"cause":{"reason":"traded_away","player":"cy"}},{"coins":1,"cause":{"reason":"traded_for","player":"ann","item":"n159"}}],"trail":[131,134,137]}
{"purchase":"n150","payer":"cy","coins":20,"bad_faith":["ann"],"totals":{"coins_removed":0,"value_revoked":5,"debt":15,"written_off":0},"removals":[],"revocations":[{"player":"cy","item":"n192","kind":"gear","value_revoked":5,"coins_refunded":0,"returned":["n25"]}],"shortfalls":[{"coins":8,"cause":{"reason":"traded_away","player":"bob"}},{"coins":7,"cause":{"reason":"gift_kept","player":"bob","item":"n187"}}],"trail":[115,124,130,134,144,145,150,155,159]}
