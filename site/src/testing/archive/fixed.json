{"register":{"policies":[[
{"issued_on":20727,"history":{"term":{"first":20727,"last":21091},"opening":{"holder":"Ana","address":{"street":"1 Elm Road","zone":"suburb"},"deductible":"standard","rates":{"fee":3650,"kinds":[800,6000,1800,1500,3000,1000],"zones":[85,100,140,165],"deductibles":[115,100,88]},"items":{"Cello":{"kind":"instrument","value":13900},"Bike":{"kind":"bicycle","value":2000}},"is_canceled":false},"changes":[],"renewals":[]},"premium":36500,"adjustment":36500,"brought_back":[],"taken_out":[],"decisions":[],"wording":"detailed"},
{"issued_on":20731,"history":{"term":{"first":20727,"last":21091},"opening":{"holder":"Ana","address":{"street":"1 Elm Road","zone":"suburb"},"deductible":"standard","rates":{"fee":3650,"kinds":[800,6000,1800,1500,3000,1000],"zones":[85,100,140,165],"deductibles":[115,100,88]},"items":{"Violoncello":{"kind":"instrument","value":13900},"Bike":{"kind":"bicycle","value":2000}},"is_canceled":false},"changes":[],"renewals":[]},"premium":36500,"adjustment":0,"brought_back":[],"taken_out":[],"decisions":[],"wording":"detailed","fix":{"wrong":"Cello","right":"Violoncello"}},
{"issued_on":20850,"history":{"term":{"first":20727,"last":21091},"opening":{"holder":"Ana","address":{"street":"1 Elm Road","zone":"suburb"},"deductible":"standard","rates":{"fee":3650,"kinds":[800,6000,1800,1500,3000,1000],"zones":[85,100,140,165],"deductibles":[115,100,88]},"items":{"Violoncello":{"kind":"instrument","value":13900},"Bike":{"kind":"bicycle","value":2000}},"is_canceled":false},"changes":[],"renewals":[{"term":{"first":21092,"last":21457},"rates":{"fee":3650,"kinds":[800,6000,1800,1500,3000,1000],"zones":[85,100,140,165],"deductibles":[115,100,88]}}]},"premium":73000,"adjustment":36500,"brought_back":[],"taken_out":[],"decisions":[],"wording":"detailed"},
{"issued_on":20851,"history":{"term":{"first":20727,"last":21091},"opening":{"holder":"Ana","address":{"street":"1 Elm Road","zone":"suburb"},"deductible":"standard","rates":{"fee":3650,"kinds":[800,6000,1800,1500,3000,1000],"zones":[85,100,140,165],"deductibles":[115,100,88]},"items":{"Violoncello":{"kind":"instrument","value":13900},"Bike":{"kind":"bicycle","value":2000}},"is_canceled":false},"changes":[{"effective":21123,"what":{"add":["Tandom",{"kind":"bicycle","value":2000}]},"document":4}],"renewals":[{"term":{"first":21092,"last":21457},"rates":{"fee":3650,"kinds":[800,6000,1800,1500,3000,1000],"zones":[85,100,140,165],"deductibles":[115,100,88]}}]},"premium":83984,"adjustment":10984,"entered":{"effective":21123,"what":{"add":["Tandom",{"kind":"bicycle","value":2000}]},"document":4},"brought_back":[],"taken_out":[],"decisions":[],"wording":"detailed"},
{"issued_on":20852,"history":{"term":{"first":20727,"last":21091},"opening":{"holder":"Ana","address":{"street":"1 Elm Road","zone":"suburb"},"deductible":"standard","rates":{"fee":3650,"kinds":[800,6000,1800,1500,3000,1000],"zones":[85,100,140,165],"deductibles":[115,100,88]},"items":{"Violoncello":{"kind":"instrument","value":13900},"Bike":{"kind":"bicycle","value":2000}},"is_canceled":false},"changes":[{"effective":21123,"what":{"add":["Tandem",{"kind":"bicycle","value":2000}]},"document":4}],"renewals":[{"term":{"first":21092,"last":21457},"rates":{"fee":3650,"kinds":[800,6000,1800,1500,3000,1000],"zones":[85,100,140,165],"deductibles":[115,100,88]}}]},"premium":83984,"adjustment":0,"brought_back":[],"taken_out":[],"decisions":[],"wording":"detailed","fix":{"wrong":"Tandom","right":"Tandem"}},
{"issued_on":20853,"history":{"term":{"first":20727,"last":21091},"opening":{"holder":"Ana","address":{"street":"1 Elm Road","zone":"suburb"},"deductible":"standard","rates":{"fee":3650,"kinds":[800,6000,1800,1500,3000,1000],"zones":[85,100,140,165],"deductibles":[115,100,88]},"items":{"Violoncello":{"kind":"instrument","value":13900},"BIKE":{"kind":"bicycle","value":2000}},"is_canceled":false},"changes":[{"effective":21123,"what":{"add":["Tandem",{"kind":"bicycle","value":2000}]},"document":4}],"renewals":[{"term":{"first":21092,"last":21457},"rates":{"fee":3650,"kinds":[800,6000,1800,1500,3000,1000],"zones":[85,100,140,165],"deductibles":[115,100,88]}}]},"premium":83984,"adjustment":0,"brought_back":[],"taken_out":[],"decisions":[],"wording":"detailed","fix":{"wrong":"Bike","right":"BIKE"}}]],"rates":{"fee":3650,"kinds":[800,6000,1800,1500,3000,1000],"zones":[85,100,140,165],"deductibles":[115,100,88]}},"reports":[]}
