{"register":{"policies":[[
{"issued_on":20175,"history":{"term":{"first":20179,"last":20543},"opening":{"holder":"Ana","address":{"street":"1 Elm Road","zone":"suburb"},"deductible":"standard","rates":{"fee":3650,"kinds":[800,6000,1800,1500,3000,1000],"zones":[85,100,140,165],"deductibles":[115,100,88]},"items":{"Cello":{"kind":"instrument","value":13900},"Bike":{"kind":"bicycle","value":2000}},"is_canceled":false},"changes":[],"renewals":[]},"premium":36500,"adjustment":36500,"brought_back":[],"taken_out":[],"decisions":[],"wording":"detailed"},
{"issued_on":20522,"history":{"term":{"first":20179,"last":20543},"opening":{"holder":"Ana","address":{"street":"1 Elm Road","zone":"suburb"},"deductible":"standard","rates":{"fee":3650,"kinds":[800,6000,1800,1500,3000,1000],"zones":[85,100,140,165],"deductibles":[115,100,88]},"items":{"Cello":{"kind":"instrument","value":13900},"Bike":{"kind":"bicycle","value":2000}},"is_canceled":false},"changes":[],"renewals":[{"term":{"first":20544,"last":20908},"rates":{"fee":3650,"kinds":[800,6000,1800,1500,3000,1000],"zones":[85,100,140,165],"deductibles":[115,100,88]}}]},"premium":73000,"adjustment":36500,"brought_back":[],"taken_out":[],"decisions":[],"wording":"detailed"},
{"issued_on":20677,"history":{"term":{"first":20179,"last":20543},"opening":{"holder":"Ana","address":{"street":"1 Elm Road","zone":"suburb"},"deductible":"standard","rates":{"fee":3650,"kinds":[800,6000,1800,1500,3000,1000],"zones":[85,100,140,165],"deductibles":[115,100,88]},"items":{"Cello":{"kind":"instrument","value":13900},"Bike":{"kind":"bicycle","value":2000}},"is_canceled":false},"changes":[{"effective":20675,"what":{"revalue":["Bike",1500]},"document":3}],"renewals":[{"term":{"first":20544,"last":20908},"rates":{"fee":3650,"kinds":[800,6000,1800,1500,3000,1000],"zones":[85,100,140,165],"deductibles":[115,100,88]}}]},"premium":71077,"adjustment":-1923,"entered":{"effective":20675,"what":{"revalue":["Bike",1500]},"document":3},"brought_back":[],"taken_out":[],"decisions":[],"wording":"detailed"},
{"issued_on":20850,"history":{"term":{"first":20179,"last":20543},"opening":{"holder":"Ana","address":{"street":"1 Elm Road","zone":"suburb"},"deductible":"standard","rates":{"fee":3650,"kinds":[800,6000,1800,1500,3000,1000],"zones":[85,100,140,165],"deductibles":[115,100,88]},"items":{"Cello":{"kind":"instrument","value":13900},"Bike":{"kind":"bicycle","value":2000}},"is_canceled":false},"changes":[{"effective":20675,"what":{"revalue":["Bike",1500]},"document":3}],"renewals":[{"term":{"first":20544,"last":20908},"rates":{"fee":3650,"kinds":[800,6000,1800,1500,3000,1000],"zones":[85,100,140,165],"deductibles":[115,100,88]}},{"term":{"first":20909,"last":21274},"rates":{"fee":4000,"kinds":[800,6000,1800,1500,3000,1000],"zones":[85,100,150,165],"deductibles":[115,100,88]}}]},"premium":104927,"adjustment":33850,"brought_back":[],"taken_out":[],"decisions":[],"wording":"detailed"},
{"issued_on":20852,"history":{"term":{"first":20179,"last":20543},"opening":{"holder":"Ana","address":{"street":"1 Elm Road","zone":"suburb"},"deductible":"standard","rates":{"fee":3650,"kinds":[800,6000,1800,1500,3000,1000],"zones":[85,100,140,165],"deductibles":[115,100,88]},"items":{"Cello":{"kind":"instrument","value":13900},"Bike":{"kind":"bicycle","value":2000}},"is_canceled":false},"changes":[{"effective":20468,"what":{"move":{"street":"9 Market Street","zone":"city"}},"document":5},{"effective":20675,"what":{"revalue":["Bike",1500]},"document":3}],"renewals":[{"term":{"first":20544,"last":20908},"rates":{"fee":3650,"kinds":[800,6000,1800,1500,3000,1000],"zones":[85,100,140,165],"deductibles":[115,100,88]}},{"term":{"first":20909,"last":21274},"rates":{"fee":4000,"kinds":[800,6000,1800,1500,3000,1000],"zones":[85,100,150,165],"deductibles":[115,100,88]}}]},"premium":134959,"adjustment":30032,"entered":{"effective":20468,"what":{"move":{"street":"9 Market Street","zone":"city"}},"document":5},"brought_back":[],"taken_out":[],"decisions":[],"wording":"detailed"},
{"issued_on":20859,"history":{"term":{"first":20179,"last":20543},"opening":{"holder":"Ana","address":{"street":"1 Elm Road","zone":"suburb"},"deductible":"standard","rates":{"fee":3650,"kinds":[800,6000,1800,1500,3000,1000],"zones":[85,100,140,165],"deductibles":[115,100,88]},"items":{"Cello":{"kind":"instrument","value":13900},"Bike":{"kind":"bicycle","value":2000}},"is_canceled":false},"changes":[{"effective":20468,"what":{"move":{"street":"9 Market Street","zone":"city"}},"document":5},{"effective":20544,"what":"cancel","document":6}],"renewals":[{"term":{"first":20544,"last":20908},"rates":{"fee":3650,"kinds":[800,6000,1800,1500,3000,1000],"zones":[85,100,140,165],"deductibles":[115,100,88]}},{"term":{"first":20909,"last":21274},"rates":{"fee":4000,"kinds":[800,6000,1800,1500,3000,1000],"zones":[85,100,150,165],"deductibles":[115,100,88]}}]},"premium":39236,"adjustment":-95723,"entered":{"effective":20544,"what":"cancel","document":6},"brought_back":[],"taken_out":[],"decisions":[{"change":{"effective":20675,"what":{"revalue":["Bike",1500]},"document":3},"objection":"policy_canceled","instead":[]}],"wording":"detailed"},
{"issued_on":20864,"history":{"term":{"first":20179,"last":20543},"opening":{"holder":"Ana","address":{"street":"1 Elm Road","zone":"suburb"},"deductible":"standard","rates":{"fee":3650,"kinds":[800,6000,1800,1500,3000,1000],"zones":[85,100,140,165],"deductibles":[115,100,88]},"items":{"Cello":{"kind":"instrument","value":13900},"Bike":{"kind":"bicycle","value":2000}},"is_canceled":false},"changes":[{"effective":20468,"what":{"move":{"street":"9 Market Street","zone":"city"}},"document":5},{"effective":20675,"what":{"revalue":["Bike",1500]},"document":3}],"renewals":[{"term":{"first":20544,"last":20908},"rates":{"fee":3650,"kinds":[800,6000,1800,1500,3000,1000],"zones":[85,100,140,165],"deductibles":[115,100,88]}},{"term":{"first":20909,"last":21274},"rates":{"fee":4000,"kinds":[800,6000,1800,1500,3000,1000],"zones":[85,100,150,165],"deductibles":[115,100,88]}}]},"premium":134959,"adjustment":95723,"withdrawn":{"effective":20544,"what":"cancel","document":6},"withdrawn_at":1,"brought_back":[{"effective":20675,"what":{"revalue":["Bike",1500]},"document":3}],"taken_out":[],"decisions":[],"wording":"detailed"},
{"issued_on":20869,"history":{"term":{"first":20179,"last":20543},"opening":{"holder":"Ana","address":{"street":"1 Elm Road","zone":"suburb"},"deductible":"standard","rates":{"fee":3650,"kinds":[800,6000,1800,1500,3000,1000],"zones":[85,100,140,165],"deductibles":[115,100,88]},"items":{"Cello":{"kind":"instrument","value":13900},"Bike":{"kind":"bicycle","value":2000}},"is_canceled":false},"changes":[{"effective":20468,"what":{"move":{"street":"9 Market Street","zone":"city"}},"document":5},{"effective":20675,"what":{"revalue":["Bike",1500]},"document":3},{"effective":20970,"what":{"rename":"Ana Ruiz"},"document":8}],"renewals":[{"term":{"first":20544,"last":20908},"rates":{"fee":3650,"kinds":[800,6000,1800,1500,3000,1000],"zones":[85,100,140,165],"deductibles":[115,100,88]}},{"term":{"first":20909,"last":21274},"rates":{"fee":4000,"kinds":[800,6000,1800,1500,3000,1000],"zones":[85,100,150,165],"deductibles":[115,100,88]}}]},"premium":134959,"adjustment":0,"entered":{"effective":20970,"what":{"rename":"Ana Ruiz"},"document":8},"brought_back":[],"taken_out":[],"decisions":[],"wording":"detailed"}]],"rates":{"fee":4000,"kinds":[800,6000,1800,1500,3000,1000],"zones":[85,100,150,165],"deductibles":[115,100,88]}},"reports":[]}
