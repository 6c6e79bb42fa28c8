{"type":"grant","player":"ann","coins":3}
{"type":"grant","player":"bob","coins":3}
{"type":"grant","player":"cy","coins":3}
{"type":"craft","player":"ann","item":"n1","kind":"gear","ingredients":[],"coins":2}
{"type":"craft","player":"cy","item":"n3","kind":"gear","ingredients":[],"coins":0}
{"type":"gift","from":"cy","to":"ann","coins":3,"items":[]}
{"type":"craft","player":"cy","item":"n6","kind":"gear","ingredients":["n3"],"coins":0}
{"type":"trade","first":{"player":"bob","coins":3,"items":[]},"second":{"player":"ann","coins":3,"items":["n1"]}}
{"type":"purchase","purchase":"n10","player":"ann","coins":20}
{"type":"reversal","purchase":"n10","policy":{"gifts":"leave","exempt_kinds":[],"min_percent":0,"write_off_up_to":1},"bad_faith":["cy"]}
{"type":"gift","from":"ann","to":"bob","coins":2,"items":[]}
{"type":"gift","from":"cy","to":"bob","coins":0,"items":["n6"]}
{"type":"purchase","purchase":"n18","player":"ann","coins":19}
{"type":"spend","player":"ann","coins":10}
{"type":"gift","from":"ann","to":"cy","coins":6,"items":[]}
{"type":"buy","player":"cy","item":"n23","kind":"gear","coins":4}
{"type":"reversal","purchase":"n18","policy":{"gifts":"take_back","exempt_kinds":[],"min_percent":0,"write_off_up_to":0},"bad_faith":["ann","bob","cy"]}
{"type":"buy","player":"cy","item":"n25","kind":"gear","coins":0}
{"type":"buy","player":"cy","item":"n26","kind":"pass","coins":0}
{"type":"craft","player":"bob","item":"n10","kind":"gear","ingredients":[],"coins":4}
{"type":"buy","player":"ann","item":"n29","kind":"gear","coins":0}
{"type":"buy","player":"bob","item":"n30","kind":"gear","coins":0}
{"type":"trade","first":{"player":"ann","coins":0,"items":["n29"]},"second":{"player":"cy","coins":0,"items":["n26","n25"]}}
{"type":"spend","player":"bob","coins":1}
{"type":"buy","player":"bob","item":"nothing","kind":"pass","coins":0}
{"type":"purchase","purchase":"n37","player":"ann","coins":14}
{"type":"craft","player":"ann","item":"n38","kind":"gear","ingredients":["n25"],"coins":7}
{"type":"craft","player":"ann","item":"n40","kind":"gear","ingredients":[],"coins":2}
{"type":"gift","from":"cy","to":"ann","coins":0,"items":["n29"]}
{"type":"purchase","purchase":"n43","player":"bob","coins":3}
{"type":"spend","player":"bob","coins":3}
{"type":"purchase","purchase":"n45","player":"cy","coins":15}
{"type":"trade","first":{"player":"ann","coins":1,"items":["n29"]},"second":{"player":"bob","coins":0,"items":["n6","n30"]}}
{"type":"grant","player":"bob","coins":1}
{"type":"trade","first":{"player":"ann","coins":0,"items":["n40"]},"second":{"player":"bob","coins":2,"items":["n29","n10"]}}
{"type":"trade","first":{"player":"ann","coins":1,"items":["n26"]},"second":{"player":"cy","coins":10,"items":[]}}
{"type":"buy","player":"bob","item":"n51","kind":"gear","coins":0}
{"type":"trade","first":{"player":"ann","coins":11,"items":[]},"second":{"player":"bob","coins":0,"items":["nothing","n51"]}}
{"type":"buy","player":"cy","item":"n54","kind":"gear","coins":0}
{"type":"trade","first":{"player":"ann","coins":4,"items":["n38","n29"]},"second":{"player":"bob","coins":1,"items":["n40"]}}
{"type":"buy","player":"bob","item":"n56","kind":"gear","coins":0}
{"type":"buy","player":"ann","item":"n57","kind":"gear","coins":0}
{"type":"buy","player":"ann","item":"n58","kind":"gear","coins":0}
{"type":"trade","first":{"player":"ann","coins":0,"items":["n57","n58"]},"second":{"player":"cy","coins":3,"items":["n54","n26"]}}
{"type":"gift","from":"cy","to":"ann","coins":3,"items":["n57","n58"]}
{"type":"buy","player":"ann","item":"n62","kind":"gear","coins":0}
{"type":"buy","player":"bob","item":"n63","kind":"gear","coins":2}
{"type":"craft","player":"ann","item":"n67","kind":"pass","ingredients":["n26"],"coins":3}
{"type":"purchase","purchase":"n68","player":"ann","coins":6}
{"type":"purchase","purchase":"n69","player":"ann","coins":5}
{"type":"buy","player":"ann","item":"n70","kind":"gear","coins":2}
{"type":"gift","from":"bob","to":"ann","coins":3,"items":["n56"]}
{"type":"consume","player":"ann","item":"n10"}
{"type":"buy","player":"ann","item":"n74","kind":"gear","coins":8}
{"type":"craft","player":"bob","item":"n76","kind":"gear","ingredients":["n63","n29"],"coins":1}
{"type":"purchase","purchase":"n77","player":"bob","coins":5}
{"type":"craft","player":"bob","item":"n78","kind":"gear","ingredients":["n1"],"coins":12}
{"type":"consume","player":"bob","item":"n78"}
{"type":"craft","player":"bob","item":"n81","kind":"pass","ingredients":[],"coins":0}
{"type":"craft","player":"cy","item":"n83","kind":"gear","ingredients":[],"coins":0}
{"type":"craft","player":"ann","item":"n84","kind":"gear","ingredients":[],"coins":5}
{"type":"reversal","purchase":"n45","policy":{"gifts":"take_back","exempt_kinds":[],"min_percent":59,"write_off_up_to":4,"max_debt":1},"bad_faith":["ann"]}
{"type":"gift","from":"ann","to":"cy","coins":0,"items":["n62","n58"]}
{"type":"craft","player":"ann","item":"n88","kind":"gear","ingredients":[],"coins":0}
{"type":"gift","from":"cy","to":"ann","coins":0,"items":["n83","n62"]}
{"type":"consume","player":"cy","item":"n58"}
{"type":"grant","player":"bob","coins":1}
{"type":"craft","player":"bob","item":"n92","kind":"gear","ingredients":[],"coins":1}
{"type":"spend","player":"ann","coins":1}
{"type":"craft","player":"ann","item":"n94","kind":"gear","ingredients":[],"coins":2}
{"type":"grant","player":"ann","coins":6}
{"type":"purchase","purchase":"n96","player":"cy","coins":13}
{"type":"craft","player":"cy","item":"n97","kind":"gear","ingredients":[],"coins":7}
{"type":"purchase","purchase":"n99","player":"bob","coins":9}
{"type":"grant","player":"bob","coins":6}
{"type":"gift","from":"cy","to":"ann","coins":6,"items":[]}
{"type":"trade","first":{"player":"bob","coins":10,"items":["n92","n38"]},"second":{"player":"ann","coins":0,"items":["n57"]}}
{"type":"buy","player":"cy","item":"n103","kind":"pass","coins":0}
{"type":"consume","player":"cy","item":"n97"}
{"type":"purchase","purchase":"n105","player":"cy","coins":3}
{"type":"gift","from":"cy","to":"bob","coins":3,"items":[]}
{"type":"spend","player":"ann","coins":10}
{"type":"purchase","purchase":"n108","player":"ann","coins":6}
{"type":"craft","player":"ann","item":"n109","kind":"gear","ingredients":["n83","n51"],"coins":1}
{"type":"trade","first":{"player":"bob","coins":6,"items":["n76","n81"]},"second":{"player":"ann","coins":4,"items":["n38","n62"]}}
{"type":"craft","player":"bob","item":"n111","kind":"pass","ingredients":["n62","n57"],"coins":5}
{"type":"buy","player":"ann","item":"n112","kind":"pass","coins":6}
{"type":"grant","player":"cy","coins":5}
{"type":"reversal","purchase":"n77","policy":{"gifts":"take_back","exempt_kinds":[],"min_percent":0,"write_off_up_to":3},"bad_faith":["ann"]}
{"type":"trade","first":{"player":"ann","coins":13,"items":[]},"second":{"player":"bob","coins":1,"items":["n38"]}}
{"type":"trade","first":{"player":"bob","coins":4,"items":["n111"]},"second":{"player":"cy","coins":5,"items":["n103"]}}
{"type":"craft","player":"cy","item":"n119","kind":"gear","ingredients":["n111"],"coins":3}
{"type":"craft","player":"bob","item":"n120","kind":"gear","ingredients":["n103"],"coins":1}
{"type":"buy","player":"ann","item":"n121","kind":"gear","coins":0}
{"type":"buy","player":"bob","item":"n122","kind":"gear","coins":5}
{"type":"gift","from":"cy","to":"ann","coins":1,"items":["n119"]}
{"type":"grant","player":"cy","coins":8}
{"type":"trade","first":{"player":"cy","coins":8,"items":[]},"second":{"player":"ann","coins":2,"items":["n112"]}}
{"type":"craft","player":"ann","item":"n128","kind":"gear","ingredients":["n121"],"coins":1}
{"type":"grant","player":"ann","coins":4}
{"type":"grant","player":"bob","coins":1}
{"type":"gift","from":"cy","to":"ann","coins":0,"items":["n112"]}
{"type":"purchase","purchase":"n136","player":"ann","coins":18}
{"type":"buy","player":"bob","item":"n137","kind":"pass","coins":3}
{"type":"reversal","purchase":"n37","policy":{"gifts":"take_back","exempt_kinds":[],"min_percent":52,"write_off_up_to":0},"bad_faith":[]}
{"type":"reversal","purchase":"n96","policy":{"gifts":"take_back","exempt_kinds":["pass"],"min_percent":0,"write_off_up_to":0},"bad_faith":["ann","cy"]}
{"type":"craft","player":"ann","item":"n140","kind":"gear","ingredients":[],"coins":6}
{"type":"buy","player":"cy","item":"n141","kind":"gear","coins":1}
{"type":"reversal","purchase":"n105","policy":{"gifts":"take_back","exempt_kinds":[],"min_percent":0,"write_off_up_to":0,"max_debt":7},"bad_faith":["ann","bob"]}
{"type":"consume","player":"bob","item":"n120"}
{"type":"trade","first":{"player":"ann","coins":7,"items":["nothing","n57"]},"second":{"player":"bob","coins":6,"items":[]}}
{"type":"buy","player":"bob","item":"n145","kind":"gear","coins":3}
{"type":"trade","first":{"player":"bob","coins":2,"items":["nothing"]},"second":{"player":"ann","coins":6,"items":["n62","n26"]}}
{"type":"buy","player":"bob","item":"n147","kind":"gear","coins":7}
{"type":"purchase","purchase":"n150","player":"cy","coins":20}
{"type":"purchase","purchase":"n151","player":"ann","coins":3}
{"type":"purchase","purchase":"n152","player":"cy","coins":4}
{"type":"craft","player":"bob","item":"n153","kind":"gear","ingredients":[],"coins":1}
{"type":"craft","player":"bob","item":"n154","kind":"gear","ingredients":[],"coins":0}
{"type":"trade","first":{"player":"ann","coins":1,"items":[]},"second":{"player":"bob","coins":0,"items":["n62","n145"]}}
{"type":"purchase","purchase":"n156","player":"cy","coins":3}
{"type":"buy","player":"bob","item":"n158","kind":"gear","coins":0}
{"type":"craft","player":"cy","item":"n159","kind":"gear","ingredients":["n141"],"coins":0}
{"type":"trade","first":{"player":"ann","coins":7,"items":["n112","n56"]},"second":{"player":"cy","coins":9,"items":[]}}
{"type":"gift","from":"ann","to":"bob","coins":6,"items":[]}
{"type":"trade","first":{"player":"ann","coins":12,"items":["n54"]},"second":{"player":"bob","coins":4,"items":["n26","n153"]}}
{"type":"buy","player":"ann","item":"n163","kind":"pass","coins":6}
{"type":"purchase","purchase":"n164","player":"cy","coins":5}
{"type":"spend","player":"ann","coins":14}
{"type":"trade","first":{"player":"bob","coins":6,"items":["n57"]},"second":{"player":"cy","coins":11,"items":["n112"]}}
{"type":"purchase","purchase":"n170","player":"ann","coins":19}
{"type":"consume","player":"cy","item":"n57"}
{"type":"consume","player":"ann","item":"n83"}
{"type":"trade","first":{"player":"cy","coins":3,"items":["n56","n159"]},"second":{"player":"ann","coins":10,"items":["n26","n25"]}}
{"type":"trade","first":{"player":"cy","coins":1,"items":[]},"second":{"player":"bob","coins":2,"items":["n154","n147"]}}
{"type":"buy","player":"ann","item":"n176","kind":"gear","coins":0}
{"type":"buy","player":"ann","item":"n177","kind":"gear","coins":12}
{"type":"purchase","purchase":"n179","player":"ann","coins":20}
{"type":"purchase","purchase":"n180","player":"ann","coins":12}
{"type":"purchase","purchase":"n181","player":"cy","coins":14}
{"type":"purchase","purchase":"n88","player":"ann","coins":19}
{"type":"purchase","purchase":"n183","player":"cy","coins":8}
{"type":"reversal","purchase":"n136","policy":{"gifts":"take_back","exempt_kinds":["pass"],"min_percent":0,"write_off_up_to":2},"bad_faith":["ann","bob"]}
{"type":"craft","player":"cy","item":"n18","kind":"gear","ingredients":[],"coins":10}
{"type":"craft","player":"cy","item":"n187","kind":"gear","ingredients":["n18"],"coins":7}
{"type":"buy","player":"bob","item":"n188","kind":"gear","coins":6}
{"type":"gift","from":"bob","to":"ann","coins":0,"items":["n188","n122"]}
{"type":"spend","player":"bob","coins":11}
{"type":"trade","first":{"player":"bob","coins":0,"items":["n112","n158"]},"second":{"player":"ann","coins":0,"items":["n94"]}}
{"type":"craft","player":"cy","item":"n192","kind":"gear","ingredients":["n25"],"coins":5}
{"type":"buy","player":"bob","item":"n196","kind":"gear","coins":0}
{"type":"grant","player":"ann","coins":4}
{"type":"buy","player":"bob","item":"n200","kind":"gear","coins":0}
{"type":"gift","from":"bob","to":"cy","coins":0,"items":["n94"]}
{"type":"trade","first":{"player":"cy","coins":4,"items":[]},"second":{"player":"bob","coins":0,"items":["n196"]}}
{"type":"purchase","purchase":"n84","player":"bob","coins":14}
{"type":"trade","first":{"player":"cy","coins":2,"items":["n196"]},"second":{"player":"bob","coins":10,"items":["n54","n200"]}}
{"type":"trade","first":{"player":"cy","coins":10,"items":[]},"second":{"player":"ann","coins":4,"items":["n6","n76"]}}
{"type":"gift","from":"cy","to":"bob","coins":4,"items":["n187"]}
{"type":"trade","first":{"player":"bob","coins":2,"items":["n196"]},"second":{"player":"ann","coins":12,"items":["n128"]}}
{"type":"grant","player":"ann","coins":8}
{"type":"reversal","purchase":"n170","policy":{"gifts":"take_back","exempt_kinds":[],"min_percent":0,"write_off_up_to":0},"bad_faith":[]}
{"type":"purchase","purchase":"n212","player":"cy","coins":15}
{"type":"reversal","purchase":"n150","policy":{"gifts":"leave","exempt_kinds":[],"min_percent":84,"write_off_up_to":0},"bad_faith":["ann"]}
{"type":"purchase","purchase":"n214","player":"ann","coins":12}
{"type":"gift","from":"bob","to":"cy","coins":1,"items":["n187"]}
{"type":"craft","player":"cy","item":"n216","kind":"gear","ingredients":["n26"],"coins":7}
{"type":"purchase","purchase":"n218","player":"ann","coins":6}
{"type":"buy","player":"ann","item":"n219","kind":"pass","coins":11}
