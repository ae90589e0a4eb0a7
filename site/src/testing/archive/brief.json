{"register":{"policies":[[
{"issued_on":20540,"history":{"term":{"first":20544,"last":20908},"opening":{"holder":"Ana Ruiz","address":{"street":"1 Elm Road","zone":"suburb"},"deductible":"standard","rates":{"fee":3650,"kinds":[800,6000,1800,1500,3000,1000],"zones":[85,100,140,165],"deductibles":[115,100,88]},"items":{"Bike":{"kind":"bicycle","value":2000},"Tandem":{"kind":"bicycle","value":3100}},"is_canceled":false},"changes":[]},"premium":34250,"adjustment":34250,"brought_back":[],"taken_out":[],"decisions":[]},
{"issued_on":20675,"history":{"term":{"first":20544,"last":20908},"opening":{"holder":"Ana Ruiz","address":{"street":"1 Elm Road","zone":"suburb"},"deductible":"standard","rates":{"fee":3650,"kinds":[800,6000,1800,1500,3000,1000],"zones":[85,100,140,165],"deductibles":[115,100,88]},"items":{"Bike":{"kind":"bicycle","value":2000},"Tandem":{"kind":"bicycle","value":3100}},"is_canceled":false},"changes":[{"effective":20675,"what":{"revalue":["Bike",1500]},"document":2}]},"premium":32327,"adjustment":-1923,"entered":{"effective":20675,"what":{"revalue":["Bike",1500]},"document":2},"brought_back":[],"taken_out":[],"decisions":[]},
{"issued_on":20698,"history":{"term":{"first":20544,"last":20908},"opening":{"holder":"Ana Ruiz","address":{"street":"1 Elm Road","zone":"suburb"},"deductible":"standard","rates":{"fee":3650,"kinds":[800,6000,1800,1500,3000,1000],"zones":[85,100,140,165],"deductibles":[115,100,88]},"items":{"Bike":{"kind":"bicycle","value":2000},"Tandem":{"kind":"bicycle","value":3100}},"is_canceled":false},"changes":[{"effective":20577,"what":{"remove":"Bike"},"document":3},{"effective":20675,"what":{"revalue":["Tandem",1500]},"document":3}]},"premium":17180,"adjustment":-15147,"entered":{"effective":20577,"what":{"remove":"Bike"},"document":3},"brought_back":[],"taken_out":[],"decisions":[{"change":{"effective":20675,"what":{"revalue":["Bike",1500]},"document":2},"objection":"item_gone","instead":[{"effective":20675,"what":{"revalue":["Tandem",1500]},"document":3}]}]},
{"issued_on":20705,"history":{"term":{"first":20544,"last":20908},"opening":{"holder":"Ana Ruiz","address":{"street":"1 Elm Road","zone":"suburb"},"deductible":"standard","rates":{"fee":3650,"kinds":[800,6000,1800,1500,3000,1000],"zones":[85,100,140,165],"deductibles":[115,100,88]},"items":{"Bike":{"kind":"bicycle","value":2000},"Tandem":{"kind":"bicycle","value":3100}},"is_canceled":false},"changes":[{"effective":20619,"what":{"remove":"Bike"},"document":4},{"effective":20675,"what":{"add":["Bike",{"kind":"bicycle","value":1500}]},"document":4}]},"premium":30486,"adjustment":13306,"entered":{"effective":20619,"what":{"remove":"Bike"},"document":4},"withdrawn":{"effective":20577,"what":{"remove":"Bike"},"document":3},"withdrawn_at":0,"brought_back":[{"effective":20675,"what":{"revalue":["Bike",1500]},"document":2}],"taken_out":[{"effective":20675,"what":{"revalue":["Tandem",1500]},"document":3}],"decisions":[{"change":{"effective":20675,"what":{"revalue":["Bike",1500]},"document":2},"objection":"item_gone","instead":[{"effective":20675,"what":{"add":["Bike",{"kind":"bicycle","value":1500}]},"document":4}]}]},
{"issued_on":20727,"history":{"term":{"first":20544,"last":20908},"opening":{"holder":"Ana Ruiz","address":{"street":"1 Elm Road","zone":"suburb"},"deductible":"standard","rates":{"fee":3650,"kinds":[800,6000,1800,1500,3000,1000],"zones":[85,100,140,165],"deductibles":[115,100,88]},"items":{"Bike":{"kind":"bicycle","value":2000},"Tandem":{"kind":"bicycle","value":3100}},"is_canceled":false},"changes":[{"effective":20675,"what":{"revalue":["Bike",1500]},"document":2}]},"premium":32327,"adjustment":1841,"withdrawn":{"effective":20619,"what":{"remove":"Bike"},"document":4},"withdrawn_at":0,"brought_back":[{"effective":20675,"what":{"revalue":["Bike",1500]},"document":2}],"taken_out":[{"effective":20675,"what":{"add":["Bike",{"kind":"bicycle","value":1500}]},"document":4}],"decisions":[]},
{"issued_on":20777,"history":{"term":{"first":20544,"last":20908},"opening":{"holder":"Ana Ruiz","address":{"street":"1 Elm Road","zone":"suburb"},"deductible":"standard","rates":{"fee":3650,"kinds":[800,6000,1800,1500,3000,1000],"zones":[85,100,140,165],"deductibles":[115,100,88]},"items":{"Bike":{"kind":"bicycle","value":2000},"Tandem":{"kind":"bicycle","value":3100}},"is_canceled":false},"changes":[{"effective":20675,"what":{"revalue":["Bike",1500]},"document":2},{"effective":20777,"what":{"remove":"Bike"},"document":6}]},"premium":29072,"adjustment":-3255,"entered":{"effective":20777,"what":{"remove":"Bike"},"document":6},"brought_back":[],"taken_out":[],"decisions":[]},
{"issued_on":20790,"history":{"term":{"first":20544,"last":20908},"opening":{"holder":"Ana Ruiz","address":{"street":"1 Elm Road","zone":"suburb"},"deductible":"standard","rates":{"fee":3650,"kinds":[800,6000,1800,1500,3000,1000],"zones":[85,100,140,165],"deductibles":[115,100,88]},"items":{"Bike":{"kind":"bicycle","value":2000},"Tandem":{"kind":"bicycle","value":3100}},"is_canceled":false},"changes":[{"effective":20675,"what":{"revalue":["Bike",1500]},"document":2},{"effective":20738,"what":{"remove":"Bike"},"document":7},{"effective":20777,"what":{"remove":"Tandem"},"document":7}]},"premium":21383,"adjustment":-7689,"entered":{"effective":20738,"what":{"remove":"Bike"},"document":7},"brought_back":[],"taken_out":[],"decisions":[{"change":{"effective":20777,"what":{"remove":"Bike"},"document":6},"objection":"item_gone","instead":[{"effective":20777,"what":{"remove":"Tandem"},"document":7}]}]}],[
{"issued_on":20544,"history":{"term":{"first":20544,"last":20908},"opening":{"holder":"Bo Lindqvist","address":{"street":"3 Harbor Walk","zone":"coast"},"deductible":"low","rates":{"fee":3650,"kinds":[800,6000,1800,1500,3000,1000],"zones":[85,100,140,165],"deductibles":[115,100,88]},"items":{"Furniture":{"kind":"contents","value":38000},"Brooch":{"kind":"jewelry","value":4200},"Cello":{"kind":"instrument","value":12000},"Laptop":{"kind":"electronics","value":1900},"Etching":{"kind":"art","value":1250000}},"is_canceled":false},"changes":[]},"premium":2492525,"adjustment":2492525,"brought_back":[],"taken_out":[],"decisions":[]},
{"issued_on":20578,"history":{"term":{"first":20544,"last":20908},"opening":{"holder":"Bo Lindqvist","address":{"street":"3 Harbor Walk","zone":"coast"},"deductible":"low","rates":{"fee":3650,"kinds":[800,6000,1800,1500,3000,1000],"zones":[85,100,140,165],"deductibles":[115,100,88]},"items":{"Furniture":{"kind":"contents","value":38000},"Brooch":{"kind":"jewelry","value":4200},"Cello":{"kind":"instrument","value":12000},"Laptop":{"kind":"electronics","value":1900},"Etching":{"kind":"art","value":1250000}},"is_canceled":false},"changes":[{"effective":20605,"what":{"rename":"Bo Achterberg"},"document":2}]},"premium":2492525,"adjustment":0,"entered":{"effective":20605,"what":{"rename":"Bo Achterberg"},"document":2},"brought_back":[],"taken_out":[],"decisions":[]},
{"issued_on":20648,"history":{"term":{"first":20544,"last":20908},"opening":{"holder":"Bo Lindqvist","address":{"street":"3 Harbor Walk","zone":"coast"},"deductible":"low","rates":{"fee":3650,"kinds":[800,6000,1800,1500,3000,1000],"zones":[85,100,140,165],"deductibles":[115,100,88]},"items":{"Furniture":{"kind":"contents","value":38000},"Brooch":{"kind":"jewelry","value":4200},"Cello":{"kind":"instrument","value":12000},"Laptop":{"kind":"electronics","value":1900},"Etching":{"kind":"art","value":1250000}},"is_canceled":false},"changes":[{"effective":20605,"what":{"rename":"Bo Achterberg"},"document":2},{"effective":20648,"what":{"move":{"street":"Mill Farm","zone":"country"}},"document":3}]},"premium":1629632,"adjustment":-862893,"entered":{"effective":20648,"what":{"move":{"street":"Mill Farm","zone":"country"}},"document":3},"brought_back":[],"taken_out":[],"decisions":[]},
{"issued_on":20697,"history":{"term":{"first":20544,"last":20908},"opening":{"holder":"Bo Lindqvist","address":{"street":"3 Harbor Walk","zone":"coast"},"deductible":"low","rates":{"fee":3650,"kinds":[800,6000,1800,1500,3000,1000],"zones":[85,100,140,165],"deductibles":[115,100,88]},"items":{"Furniture":{"kind":"contents","value":38000},"Brooch":{"kind":"jewelry","value":4200},"Cello":{"kind":"instrument","value":12000},"Laptop":{"kind":"electronics","value":1900},"Etching":{"kind":"art","value":1250000}},"is_canceled":false},"changes":[{"effective":20605,"what":{"rename":"Bo Achterberg"},"document":2},{"effective":20648,"what":{"move":{"street":"Mill Farm","zone":"country"}},"document":3},{"effective":20697,"what":{"set_deductible":"high"},"document":4}]},"premium":1454790,"adjustment":-174842,"entered":{"effective":20697,"what":{"set_deductible":"high"},"document":4},"brought_back":[],"taken_out":[],"decisions":[]},
{"issued_on":20716,"history":{"term":{"first":20544,"last":20908},"opening":{"holder":"Bo Lindqvist","address":{"street":"3 Harbor Walk","zone":"coast"},"deductible":"low","rates":{"fee":3650,"kinds":[800,6000,1800,1500,3000,1000],"zones":[85,100,140,165],"deductibles":[115,100,88]},"items":{"Furniture":{"kind":"contents","value":38000},"Brooch":{"kind":"jewelry","value":4200},"Cello":{"kind":"instrument","value":12000},"Laptop":{"kind":"electronics","value":1900},"Etching":{"kind":"art","value":1250000}},"is_canceled":false},"changes":[{"effective":20588,"what":"cancel","document":5},{"effective":20648,"what":"reinstate","document":5},{"effective":20648,"what":{"move":{"street":"Mill Farm","zone":"country"}},"document":3},{"effective":20697,"what":{"set_deductible":"high"},"document":4}]},"premium":1045060,"adjustment":-409730,"entered":{"effective":20588,"what":"cancel","document":5},"brought_back":[],"taken_out":[],"decisions":[{"change":{"effective":20605,"what":{"rename":"Bo Achterberg"},"document":2},"objection":"policy_canceled","instead":[]},{"change":{"effective":20648,"what":{"move":{"street":"Mill Farm","zone":"country"}},"document":3},"objection":"policy_canceled","instead":[{"effective":20648,"what":"reinstate","document":5},{"effective":20648,"what":{"move":{"street":"Mill Farm","zone":"country"}},"document":3}]}]},
{"issued_on":20734,"history":{"term":{"first":20544,"last":20908},"opening":{"holder":"Bo Lindqvist","address":{"street":"3 Harbor Walk","zone":"coast"},"deductible":"low","rates":{"fee":3650,"kinds":[800,6000,1800,1500,3000,1000],"zones":[85,100,140,165],"deductibles":[115,100,88]},"items":{"Furniture":{"kind":"contents","value":38000},"Brooch":{"kind":"jewelry","value":4200},"Cello":{"kind":"instrument","value":12000},"Laptop":{"kind":"electronics","value":1900},"Etching":{"kind":"art","value":1250000}},"is_canceled":false},"changes":[{"effective":20588,"what":"cancel","document":5},{"effective":20624,"what":"reinstate","document":6},{"effective":20648,"what":{"move":{"street":"Mill Farm","zone":"country"}},"document":3},{"effective":20697,"what":{"set_deductible":"high"},"document":4}]},"premium":1208952,"adjustment":163892,"entered":{"effective":20624,"what":"reinstate","document":6},"brought_back":[],"taken_out":[],"decisions":[{"change":{"effective":20648,"what":"reinstate","document":5},"objection":"no_effect","instead":[]}]}],[
{"issued_on":20545,"history":{"term":{"first":20544,"last":20908},"opening":{"holder":"Cy Nakamura","address":{"street":"9 Market Street","zone":"city"},"deductible":"high","rates":{"fee":3900,"kinds":[800,6000,1800,1500,3000,1000],"zones":[85,100,140,165],"deductibles":[115,100,88]},"items":{},"is_canceled":false},"changes":[]},"premium":3900,"adjustment":3900,"brought_back":[],"taken_out":[],"decisions":[]},
{"issued_on":20610,"history":{"term":{"first":20544,"last":20908},"opening":{"holder":"Cy Nakamura","address":{"street":"9 Market Street","zone":"city"},"deductible":"high","rates":{"fee":3900,"kinds":[800,6000,1800,1500,3000,1000],"zones":[85,100,140,165],"deductibles":[115,100,88]},"items":{},"is_canceled":false},"changes":[{"effective":20610,"what":{"add":["Ring",{"kind":"jewelry","value":6500}]},"document":2}]},"premium":15708,"adjustment":11808,"entered":{"effective":20610,"what":{"add":["Ring",{"kind":"jewelry","value":6500}]},"document":2},"brought_back":[],"taken_out":[],"decisions":[]},
{"issued_on":20641,"history":{"term":{"first":20544,"last":20908},"opening":{"holder":"Cy Nakamura","address":{"street":"9 Market Street","zone":"city"},"deductible":"high","rates":{"fee":3900,"kinds":[800,6000,1800,1500,3000,1000],"zones":[85,100,140,165],"deductibles":[115,100,88]},"items":{},"is_canceled":false},"changes":[{"effective":20578,"what":{"add":["Ring",{"kind":"art","value":5000}]},"document":3},{"effective":20610,"what":{"revalue":["Ring",6500]},"document":3}]},"premium":11000,"adjustment":-4708,"entered":{"effective":20578,"what":{"add":["Ring",{"kind":"art","value":5000}]},"document":3},"brought_back":[],"taken_out":[],"decisions":[{"change":{"effective":20610,"what":{"add":["Ring",{"kind":"jewelry","value":6500}]},"document":2},"objection":"item_already_covered","instead":[{"effective":20610,"what":{"revalue":["Ring",6500]},"document":3}]}]},
{"issued_on":20829,"history":{"term":{"first":20544,"last":20908},"opening":{"holder":"Cy Nakamura","address":{"street":"9 Market Street","zone":"city"},"deductible":"high","rates":{"fee":3900,"kinds":[800,6000,1800,1500,3000,1000],"zones":[85,100,140,165],"deductibles":[115,100,88]},"items":{},"is_canceled":false},"changes":[{"effective":20578,"what":{"add":["Ring",{"kind":"art","value":5000}]},"document":3},{"effective":20610,"what":{"revalue":["Ring",6500]},"document":3},{"effective":20819,"what":{"rerate":{"fee":100000,"kinds":[701,5303,1907,1409,20000,0],"zones":[10,103,151,300],"deductibles":[121,97,83]}},"document":4}]},"premium":32721,"adjustment":21721,"entered":{"effective":20819,"what":{"rerate":{"fee":100000,"kinds":[701,5303,1907,1409,20000,0],"zones":[10,103,151,300],"deductibles":[121,97,83]}},"document":4},"brought_back":[],"taken_out":[],"decisions":[]},
{"issued_on":20851,"history":{"term":{"first":20544,"last":20908},"opening":{"holder":"Cy Nakamura","address":{"street":"9 Market Street","zone":"city"},"deductible":"high","rates":{"fee":3900,"kinds":[800,6000,1800,1500,3000,1000],"zones":[85,100,140,165],"deductibles":[115,100,88]},"items":{},"is_canceled":false},"changes":[{"effective":20578,"what":{"add":["Ring",{"kind":"art","value":5000}]},"document":3},{"effective":20610,"what":{"revalue":["Ring",6500]},"document":3},{"effective":20819,"what":{"rerate":{"fee":100000,"kinds":[701,5303,1907,1409,20000,0],"zones":[10,103,151,300],"deductibles":[121,97,83]}},"document":4},{"effective":20850,"what":{"rerate":{"fee":3900,"kinds":[800,6000,1800,1500,3000,1250],"zones":[85,100,140,165],"deductibles":[115,100,88]}},"document":5}]},"premium":18805,"adjustment":-13916,"entered":{"effective":20850,"what":{"rerate":{"fee":3900,"kinds":[800,6000,1800,1500,3000,1250],"zones":[85,100,140,165],"deductibles":[115,100,88]}},"document":5},"brought_back":[],"taken_out":[],"decisions":[]},
{"issued_on":20875,"history":{"term":{"first":20544,"last":20908},"opening":{"holder":"Cy Nakamura","address":{"street":"9 Market Street","zone":"city"},"deductible":"high","rates":{"fee":3900,"kinds":[800,6000,1800,1500,3000,1000],"zones":[85,100,140,165],"deductibles":[115,100,88]},"items":{},"is_canceled":false},"changes":[{"effective":20578,"what":{"add":["Ring",{"kind":"art","value":5000}]},"document":3},{"effective":20610,"what":{"revalue":["Ring",6500]},"document":3},{"effective":20819,"what":{"rerate":{"fee":100000,"kinds":[701,5303,1907,1409,20000,0],"zones":[10,103,151,300],"deductibles":[121,97,83]}},"document":4},{"effective":20850,"what":{"rerate":{"fee":3900,"kinds":[800,6000,1800,1500,3000,1250],"zones":[85,100,140,165],"deductibles":[115,100,88]}},"document":5},{"effective":20908,"what":{"rerate":{"fee":3900,"kinds":[800,6000,1800,1500,3000,1000],"zones":[85,100,140,165],"deductibles":[115,100,88]}},"document":6}]},"premium":18799,"adjustment":-6,"entered":{"effective":20908,"what":{"rerate":{"fee":3900,"kinds":[800,6000,1800,1500,3000,1000],"zones":[85,100,140,165],"deductibles":[115,100,88]}},"document":6},"brought_back":[],"taken_out":[],"decisions":[]},
{"issued_on":20876,"history":{"term":{"first":20544,"last":20908},"opening":{"holder":"Cy Nakamura","address":{"street":"9 Market Street","zone":"city"},"deductible":"high","rates":{"fee":3900,"kinds":[800,6000,1800,1500,3000,1000],"zones":[85,100,140,165],"deductibles":[115,100,88]},"items":{},"is_canceled":false},"changes":[{"effective":20578,"what":{"add":["Ring",{"kind":"contents","value":5000}]},"document":7},{"effective":20819,"what":{"rerate":{"fee":100000,"kinds":[701,5303,1907,1409,20000,0],"zones":[10,103,151,300],"deductibles":[121,97,83]}},"document":4},{"effective":20850,"what":{"rerate":{"fee":3900,"kinds":[800,6000,1800,1500,3000,1250],"zones":[85,100,140,165],"deductibles":[115,100,88]}},"document":5},{"effective":20908,"what":{"rerate":{"fee":3900,"kinds":[800,6000,1800,1500,3000,1000],"zones":[85,100,140,165],"deductibles":[115,100,88]}},"document":6}]},"premium":16485,"adjustment":-2314,"entered":{"effective":20578,"what":{"add":["Ring",{"kind":"contents","value":5000}]},"document":7},"withdrawn":{"effective":20578,"what":{"add":["Ring",{"kind":"art","value":5000}]},"document":3},"withdrawn_at":0,"brought_back":[{"effective":20610,"what":{"add":["Ring",{"kind":"jewelry","value":6500}]},"document":2}],"taken_out":[{"effective":20610,"what":{"revalue":["Ring",6500]},"document":3}],"decisions":[{"change":{"effective":20610,"what":{"add":["Ring",{"kind":"jewelry","value":6500}]},"document":2},"objection":"item_already_covered","instead":[]}]},
{"issued_on":20877,"history":{"term":{"first":20544,"last":20908},"opening":{"holder":"Cy Nakamura","address":{"street":"9 Market Street","zone":"city"},"deductible":"high","rates":{"fee":3900,"kinds":[800,6000,1800,1500,3000,1000],"zones":[85,100,140,165],"deductibles":[115,100,88]},"items":{},"is_canceled":false},"changes":[{"effective":20610,"what":{"add":["Ring",{"kind":"jewelry","value":6500}]},"document":2},{"effective":20819,"what":{"rerate":{"fee":100000,"kinds":[701,5303,1907,1409,20000,0],"zones":[10,103,151,300],"deductibles":[121,97,83]}},"document":4},{"effective":20850,"what":{"rerate":{"fee":3900,"kinds":[800,6000,1800,1500,3000,1250],"zones":[85,100,140,165],"deductibles":[115,100,88]}},"document":5},{"effective":20908,"what":{"rerate":{"fee":3900,"kinds":[800,6000,1800,1500,3000,1000],"zones":[85,100,140,165],"deductibles":[115,100,88]}},"document":6}]},"premium":23966,"adjustment":7481,"withdrawn":{"effective":20578,"what":{"add":["Ring",{"kind":"contents","value":5000}]},"document":7},"withdrawn_at":0,"brought_back":[{"effective":20610,"what":{"add":["Ring",{"kind":"jewelry","value":6500}]},"document":2}],"taken_out":[],"decisions":[]}]],"rates":{"fee":3650,"kinds":[800,6000,1800,1500,3000,1000],"zones":[85,100,140,165],"deductibles":[115,100,88]}},"reports":[]}
