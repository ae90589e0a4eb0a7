{"register":{"policies":[[
{"issued_on":20697,"history":{"term":{"first":20697,"last":21061},"opening":{"holder":"Maya Okafor","address":{"street":"8 Linden Avenue","zone":"suburb"},"deductible":"standard","rates":{"fee":3650,"kinds":[800,6000,1800,1500,3000,1000],"zones":[85,100,140,165],"deductibles":[115,100,88]},"items":{"Furniture":{"kind":"contents","value":38000},"Cello":{"kind":"instrument","value":12000},"Laptop":{"kind":"electronics","value":1900}},"is_canceled":false},"changes":[],"renewals":[]},"premium":57750,"adjustment":57750,"brought_back":[],"taken_out":[],"decisions":[],"wording":"detailed"},
{"issued_on":20799,"history":{"term":{"first":20697,"last":21061},"opening":{"holder":"Maya Okafor","address":{"street":"8 Linden Avenue","zone":"suburb"},"deductible":"standard","rates":{"fee":3650,"kinds":[800,6000,1800,1500,3000,1000],"zones":[85,100,140,165],"deductibles":[115,100,88]},"items":{"Furniture":{"kind":"contents","value":38000},"Cello":{"kind":"instrument","value":12000},"Laptop":{"kind":"electronics","value":1900}},"is_canceled":false},"changes":[{"effective":20799,"what":{"add":["Engagement ring",{"kind":"jewelry","value":6500}]},"document":2}],"renewals":[]},"premium":66181,"adjustment":8431,"entered":{"effective":20799,"what":{"add":["Engagement ring",{"kind":"jewelry","value":6500}]},"document":2},"brought_back":[],"taken_out":[],"decisions":[],"wording":"detailed"},
{"issued_on":20838,"history":{"term":{"first":20697,"last":21061},"opening":{"holder":"Maya Okafor","address":{"street":"8 Linden Avenue","zone":"suburb"},"deductible":"standard","rates":{"fee":3650,"kinds":[800,6000,1800,1500,3000,1000],"zones":[85,100,140,165],"deductibles":[115,100,88]},"items":{"Furniture":{"kind":"contents","value":38000},"Cello":{"kind":"instrument","value":12000},"Laptop":{"kind":"electronics","value":1900}},"is_canceled":false},"changes":[{"effective":20799,"what":{"add":["Engagement ring",{"kind":"jewelry","value":6500}]},"document":2},{"effective":20838,"what":{"set_deductible":"high"},"document":3}],"renewals":[]},"premium":61335,"adjustment":-4846,"entered":{"effective":20838,"what":{"set_deductible":"high"},"document":3},"brought_back":[],"taken_out":[],"decisions":[],"wording":"detailed"},
{"issued_on":20878,"history":{"term":{"first":20697,"last":21061},"opening":{"holder":"Maya Okafor","address":{"street":"8 Linden Avenue","zone":"suburb"},"deductible":"standard","rates":{"fee":3650,"kinds":[800,6000,1800,1500,3000,1000],"zones":[85,100,140,165],"deductibles":[115,100,88]},"items":{"Furniture":{"kind":"contents","value":38000},"Cello":{"kind":"instrument","value":12000},"Laptop":{"kind":"electronics","value":1900}},"is_canceled":false},"changes":[{"effective":20771,"what":{"move":{"street":"41 Canal Street","zone":"city"}},"document":4},{"effective":20799,"what":{"add":["Engagement ring",{"kind":"jewelry","value":6500}]},"document":2},{"effective":20838,"what":{"set_deductible":"high"},"document":3}],"renewals":[]},"premium":80021,"adjustment":18686,"entered":{"effective":20771,"what":{"move":{"street":"41 Canal Street","zone":"city"}},"document":4},"brought_back":[],"taken_out":[],"decisions":[],"wording":"detailed"},
{"issued_on":20878,"history":{"term":{"first":20697,"last":21061},"opening":{"holder":"Maya Okafor","address":{"street":"8 Linden Avenue","zone":"suburb"},"deductible":"standard","rates":{"fee":3650,"kinds":[800,6000,1800,1500,3000,1000],"zones":[85,100,140,165],"deductibles":[115,100,88]},"items":{"Furniture":{"kind":"contents","value":38000},"Cello":{"kind":"instrument","value":12000},"Laptop":{"kind":"electronics","value":1900}},"is_canceled":false},"changes":[{"effective":20758,"what":"cancel","document":5}],"renewals":[]},"premium":9651,"adjustment":-70370,"entered":{"effective":20758,"what":"cancel","document":5},"brought_back":[],"taken_out":[],"decisions":[{"change":{"effective":20771,"what":{"move":{"street":"41 Canal Street","zone":"city"}},"document":4},"objection":"policy_canceled","instead":[]},{"change":{"effective":20799,"what":{"add":["Engagement ring",{"kind":"jewelry","value":6500}]},"document":2},"objection":"policy_canceled","instead":[]},{"change":{"effective":20838,"what":{"set_deductible":"high"},"document":3},"objection":"policy_canceled","instead":[]}],"wording":"detailed"}],[
{"issued_on":20635,"history":{"term":{"first":20635,"last":20999},"opening":{"holder":"Tomás Rivera","address":{"street":"212 Foundry Street","zone":"city"},"deductible":"standard","rates":{"fee":3650,"kinds":[800,6000,1800,1500,3000,1000],"zones":[85,100,140,165],"deductibles":[115,100,88]},"items":{"Furniture":{"kind":"contents","value":21000},"Road bike":{"kind":"bicycle","value":3200},"Camera":{"kind":"electronics","value":2400}},"is_canceled":false},"changes":[],"renewals":[]},"premium":64130,"adjustment":64130,"brought_back":[],"taken_out":[],"decisions":[],"wording":"detailed"},
{"issued_on":20735,"history":{"term":{"first":20635,"last":20999},"opening":{"holder":"Tomás Rivera","address":{"street":"212 Foundry Street","zone":"city"},"deductible":"standard","rates":{"fee":3650,"kinds":[800,6000,1800,1500,3000,1000],"zones":[85,100,140,165],"deductibles":[115,100,88]},"items":{"Furniture":{"kind":"contents","value":21000},"Road bike":{"kind":"bicycle","value":3200},"Camera":{"kind":"electronics","value":2400}},"is_canceled":false},"changes":[{"effective":20735,"what":{"add":["Gravel bike",{"kind":"bicycle","value":2100}]},"document":2}],"renewals":[]},"premium":76937,"adjustment":12807,"entered":{"effective":20735,"what":{"add":["Gravel bike",{"kind":"bicycle","value":2100}]},"document":2},"brought_back":[],"taken_out":[],"decisions":[],"wording":"detailed"},
{"issued_on":20804,"history":{"term":{"first":20635,"last":20999},"opening":{"holder":"Tomás Rivera","address":{"street":"212 Foundry Street","zone":"city"},"deductible":"standard","rates":{"fee":3650,"kinds":[800,6000,1800,1500,3000,1000],"zones":[85,100,140,165],"deductibles":[115,100,88]},"items":{"Furniture":{"kind":"contents","value":21000},"Road bike":{"kind":"bicycle","value":3200},"Camera":{"kind":"electronics","value":2400}},"is_canceled":false},"changes":[{"effective":20735,"what":{"add":["Gravel bike",{"kind":"bicycle","value":2100}]},"document":2},{"effective":20804,"what":{"revalue":["Road bike",2600]},"document":3}],"renewals":[]},"premium":74230,"adjustment":-2707,"entered":{"effective":20804,"what":{"revalue":["Road bike",2600]},"document":3},"brought_back":[],"taken_out":[],"decisions":[],"wording":"detailed"}],[
{"issued_on":20605,"history":{"term":{"first":20605,"last":20969},"opening":{"holder":"Ingrid Halvorsen","address":{"street":"3 Lighthouse Lane","zone":"coast"},"deductible":"standard","rates":{"fee":3650,"kinds":[800,6000,1800,1500,3000,1000],"zones":[85,100,140,165],"deductibles":[115,100,88]},"items":{"Furniture":{"kind":"contents","value":52000},"Seascape in oils":{"kind":"art","value":18000}},"is_canceled":false},"changes":[],"renewals":[]},"premium":101990,"adjustment":101990,"brought_back":[],"taken_out":[],"decisions":[],"wording":"detailed"},
{"issued_on":20701,"history":{"term":{"first":20605,"last":20969},"opening":{"holder":"Ingrid Halvorsen","address":{"street":"3 Lighthouse Lane","zone":"coast"},"deductible":"standard","rates":{"fee":3650,"kinds":[800,6000,1800,1500,3000,1000],"zones":[85,100,140,165],"deductibles":[115,100,88]},"items":{"Furniture":{"kind":"contents","value":52000},"Seascape in oils":{"kind":"art","value":18000}},"is_canceled":false},"changes":[{"effective":20701,"what":{"revalue":["Seascape in oils",26000]},"document":2}],"renewals":[]},"premium":111718,"adjustment":9728,"entered":{"effective":20701,"what":{"revalue":["Seascape in oils",26000]},"document":2},"brought_back":[],"taken_out":[],"decisions":[],"wording":"detailed"},
{"issued_on":20759,"history":{"term":{"first":20605,"last":20969},"opening":{"holder":"Ingrid Halvorsen","address":{"street":"3 Lighthouse Lane","zone":"coast"},"deductible":"standard","rates":{"fee":3650,"kinds":[800,6000,1800,1500,3000,1000],"zones":[85,100,140,165],"deductibles":[115,100,88]},"items":{"Furniture":{"kind":"contents","value":52000},"Seascape in oils":{"kind":"art","value":18000}},"is_canceled":false},"changes":[{"effective":20655,"what":{"add":["Piano",{"kind":"instrument","value":24000}]},"document":3},{"effective":20701,"what":{"revalue":["Seascape in oils",26000]},"document":2}],"renewals":[]},"premium":162981,"adjustment":51263,"entered":{"effective":20655,"what":{"add":["Piano",{"kind":"instrument","value":24000}]},"document":3},"brought_back":[],"taken_out":[],"decisions":[],"wording":"detailed"},
{"issued_on":20826,"history":{"term":{"first":20605,"last":20969},"opening":{"holder":"Ingrid Halvorsen","address":{"street":"3 Lighthouse Lane","zone":"coast"},"deductible":"standard","rates":{"fee":3650,"kinds":[800,6000,1800,1500,3000,1000],"zones":[85,100,140,165],"deductibles":[115,100,88]},"items":{"Furniture":{"kind":"contents","value":52000},"Seascape in oils":{"kind":"art","value":18000}},"is_canceled":false},"changes":[{"effective":20655,"what":{"add":["Piano",{"kind":"instrument","value":24000}]},"document":3},{"effective":20701,"what":{"revalue":["Seascape in oils",26000]},"document":2},{"effective":20826,"what":{"set_deductible":"low"},"document":4}],"renewals":[]},"premium":173097,"adjustment":10116,"entered":{"effective":20826,"what":{"set_deductible":"low"},"document":4},"brought_back":[],"taken_out":[],"decisions":[],"wording":"detailed"}]],"rates":{"fee":3650,"kinds":[800,6000,1800,1500,3000,1000],"zones":[85,100,140,165],"deductibles":[115,100,88]}},"reports":[{"policy":1002,"said":"Why am I still paying for the road bike? I sold it ages ago.","effective":20699,"what":{"remove":"Road bike"}},{"policy":1003,"said":"I've been insured elsewhere for a while. Can you backdate that?","effective":20758,"what":"cancel"}]}
