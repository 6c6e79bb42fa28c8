{"type":"grant","player":"ann","coins":50}
{"type":"buy","player":"ann","item":"r1","kind":"Ruby","coins":50}
{"type":"purchase","purchase":"p1","player":"ann","coins":1000}
{"type":"buy","player":"ann","item":"s1","kind":"Sword","coins":400}
{"type":"craft","player":"ann","item":"f1","kind":"Flame Sword","ingredients":["s1","r1"],"coins":20}
{"type":"gift","from":"ann","to":"bob","items":["f1"]}
{"type":"buy","player":"ann","item":"d1","kind":"Potion","coins":80}
{"type":"consume","player":"ann","item":"d1"}
{"type":"buy","player":"ann","item":"h1","kind":"Helmet","coins":300}
{"type":"grant","player":"cy","coins":100}
{"type":"trade","first":{"player":"ann","items":["h1"]},"second":{"player":"cy","coins":100}}
