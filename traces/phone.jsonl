{"id":"draft1","at_ms":0,"wait_ms":5000,"file":"draft.txt","replace":"Hi"}
{"id":"steps1","at_ms":400,"wait_ms":60000,"file":"steps.log","append":"120\n"}
{"id":"draft2","at_ms":1500,"wait_ms":5000,"file":"draft.txt","replace":"Hi Sam"}
{"id":"photo","at_ms":2000,"wait_ms":30000,"file":"photos/1.jpg","replace":"/9j/2Q==","base64":true}
{"id":"album","at_ms":2100,"wait_ms":10000,"file":"album.txt","append":"1.jpg\n","after":["photo"]}
{"id":"steps2","at_ms":3000,"wait_ms":60000,"file":"steps.log","append":"135\n"}
{"id":"draft3","at_ms":8000,"wait_ms":5000,"file":"draft.txt","replace":"Hi Sam, lunch?"}
{"id":"send","at_ms":9000,"wait_ms":2000,"file":"outbox.txt","append":"Hi Sam, lunch?\n","after":["draft3"]}
{"id":"clear","at_ms":9010,"wait_ms":5000,"file":"draft.txt","replace":"","after":["send"]}
