{"register":{"policies":[[
{"issued_on":20727,"history":{"term":{"first":20727,"last":21091},"opening":{"holder":"Ana","address":{"street":"1 Elm Road","zone":"suburb"},"deductible":"standard","rates":{"fee":3650,"kinds":[800,6000,1800,1500,3000,1000],"zones":[85,100,140,165],"deductibles":[115,100,88]},"items":{"Cello":{"kind":"instrument","value":13900},"Bike":{"kind":"bicycle","value":2000}},"is_canceled":false},"changes":[]},"premium":36500,"adjustment":36500,"decisions":[]},
{"issued_on":20788,"history":{"term":{"first":20727,"last":21091},"opening":{"holder":"Ana","address":{"street":"1 Elm Road","zone":"suburb"},"deductible":"standard","rates":{"fee":3650,"kinds":[800,6000,1800,1500,3000,1000],"zones":[85,100,140,165],"deductibles":[115,100,88]},"items":{"Cello":{"kind":"instrument","value":13900},"Bike":{"kind":"bicycle","value":2000}},"is_canceled":false},"changes":[{"effective":20788,"what":{"revalue":["Bike",3825]},"document":2}]},"premium":45620,"adjustment":9120,"entered":{"effective":20788,"what":{"revalue":["Bike",3825]},"document":2},"decisions":[]},
{"issued_on":20819,"history":{"term":{"first":20727,"last":21091},"opening":{"holder":"Ana","address":{"street":"1 Elm Road","zone":"suburb"},"deductible":"standard","rates":{"fee":3650,"kinds":[800,6000,1800,1500,3000,1000],"zones":[85,100,140,165],"deductibles":[115,100,88]},"items":{"Cello":{"kind":"instrument","value":13900},"Bike":{"kind":"bicycle","value":2000}},"is_canceled":false},"changes":[{"effective":20788,"what":{"revalue":["Bike",3825]},"document":2},{"effective":20819,"what":{"set_deductible":"high"},"document":3}]},"premium":41689,"adjustment":-3931,"entered":{"effective":20819,"what":{"set_deductible":"high"},"document":3},"decisions":[]},
{"issued_on":20850,"history":{"term":{"first":20727,"last":21091},"opening":{"holder":"Ana","address":{"street":"1 Elm Road","zone":"suburb"},"deductible":"standard","rates":{"fee":3650,"kinds":[800,6000,1800,1500,3000,1000],"zones":[85,100,140,165],"deductibles":[115,100,88]},"items":{"Cello":{"kind":"instrument","value":13900},"Bike":{"kind":"bicycle","value":2000}},"is_canceled":false},"changes":[{"effective":20758,"what":{"remove":"Bike"},"document":4},{"effective":20819,"what":{"set_deductible":"high"},"document":3}]},"premium":23649,"adjustment":-18040,"entered":{"effective":20758,"what":{"remove":"Bike"},"document":4},"decisions":[{"change":{"effective":20788,"what":{"revalue":["Bike",3825]},"document":2},"objection":"item_gone","instead":[]}]},
{"issued_on":20851,"history":{"term":{"first":20727,"last":21091},"opening":{"holder":"Ana","address":{"street":"1 Elm Road","zone":"suburb"},"deductible":"standard","rates":{"fee":3650,"kinds":[800,6000,1800,1500,3000,1000],"zones":[85,100,140,165],"deductibles":[115,100,88]},"items":{"Cello":{"kind":"instrument","value":13900},"Bike":{"kind":"bicycle","value":2000}},"is_canceled":false},"changes":[{"effective":20762,"what":{"remove":"Bike"},"document":5},{"effective":20819,"what":{"set_deductible":"high"},"document":3}]},"premium":23780,"adjustment":131,"entered":{"effective":20762,"what":{"remove":"Bike"},"document":5},"withdrawn":{"effective":20758,"what":{"remove":"Bike"},"document":4},"decisions":[]},
{"issued_on":20852,"history":{"term":{"first":20727,"last":21091},"opening":{"holder":"Ana","address":{"street":"1 Elm Road","zone":"suburb"},"deductible":"standard","rates":{"fee":3650,"kinds":[800,6000,1800,1500,3000,1000],"zones":[85,100,140,165],"deductibles":[115,100,88]},"items":{"Cello":{"kind":"instrument","value":13900},"Bike":{"kind":"bicycle","value":2000}},"is_canceled":false},"changes":[{"effective":20762,"what":{"remove":"Bike"},"document":5},{"effective":20802,"what":"cancel","document":6}]},"premium":6185,"adjustment":-17595,"entered":{"effective":20802,"what":"cancel","document":6},"decisions":[{"change":{"effective":20819,"what":{"set_deductible":"high"},"document":3},"objection":"policy_canceled","instead":[]}]}]],"rates":{"fee":3650,"kinds":[800,6000,1800,1500,3000,1000],"zones":[85,100,140,165],"deductibles":[115,100,88]}},"reports":[]}
