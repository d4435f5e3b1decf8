{"farm":{"pens":[{"stock":{"count":38400,"grams":186240000},"as_of":"2026-12-25"},{"stock":{"count":41250,"grams":169125000,"hold":{"until":"2027-01-03","treatment":"lice_bath","treated_in":2}},"as_of":"2026-12-25"},{"stock":{"count":31900,"grams":86130000,"hold":{"until":"2027-02-11","treatment":"lice_feed","treated_in":3}},"as_of":"2027-01-08"},{"stock":{"count":0,"grams":0},"as_of":"2026-12-25"},{"stock":{"count":44600,"grams":175940000,"hold":{"until":"2027-02-11","treatment":"lice_feed","treated_in":3}},"as_of":"2027-01-08"},{"stock":{"count":30500,"grams":74725000,"hold":{"until":"2027-03-07","treatment":"antibiotic","treated_in":6}},"as_of":"2026-12-25"},{"stock":{"count":18900,"grams":52920000,"hold":{"until":"2027-01-17","treatment":"lice_bath","treated_in":7}},"as_of":"2026-12-25"},{"stock":{"count":0,"grams":0},"as_of":"2026-12-25"}]},"records":[{"date":"2027-01-08","source":3,"booked":{"count":52000,"grams":166400000,"hold":{"until":"2027-02-11","treatment":"lice_feed","treated_in":3}},"groups":2,"deliveries":[{"pen":5,"grade":"larger","booked":{"count":24600,"grams":95940000},"residents":{"count":24600,"grams":95940000},"arrivals":{"count":20000,"grams":80000000,"hold":{"until":"2027-02-11","treatment":"lice_feed","treated_in":3}}}],"dead":10,"remaining":{"count":31900,"grams":86130000,"hold":{"until":"2027-02-11","treatment":"lice_feed","treated_in":3}},"is_remainder_estimated":false,"difference":{"fish":-90,"reason":"escape"},"signed_by":"Morag"}],"draft":[],"latest":{"farm_before":{"pens":[{"stock":{"count":38400,"grams":186240000},"as_of":"2026-12-25"},{"stock":{"count":41250,"grams":169125000,"hold":{"until":"2027-01-03","treatment":"lice_bath","treated_in":2}},"as_of":"2026-12-25"},{"stock":{"count":52000,"grams":166400000,"hold":{"until":"2027-02-11","treatment":"lice_feed","treated_in":3}},"as_of":"2026-12-25"},{"stock":{"count":0,"grams":0},"as_of":"2026-12-25"},{"stock":{"count":24600,"grams":95940000},"as_of":"2026-12-25"},{"stock":{"count":30500,"grams":74725000,"hold":{"until":"2027-03-07","treatment":"antibiotic","treated_in":6}},"as_of":"2026-12-25"},{"stock":{"count":18900,"grams":52920000,"hold":{"until":"2027-01-17","treatment":"lice_bath","treated_in":7}},"as_of":"2026-12-25"},{"stock":{"count":0,"grams":0},"as_of":"2026-12-25"}]},"replies":[["date",{"date":"2027-01-08"}],["source",{"pen":3}],[{"is_whole":3},"no"],[{"is_graded":3},"yes"],[{"groups":3},{"groups":2}],[{"destination":{"source":3,"grade":"smaller"}},{"pen":3}],[{"destination":{"source":3,"grade":"larger"}},{"pen":5}],[{"is_stocked":5},"yes"],[{"count":{"source":3,"grade":"larger"}},{"count":20000}],[{"weight":{"source":3,"grade":"larger"}},{"weight":4000}],[{"hold":[{"pen":5,"grade":"larger","booked":{"count":24600,"grams":95940000},"residents":{"count":24600,"grams":95940000},"arrivals":{"count":20000,"grams":80000000,"hold":{"until":"2027-02-11","treatment":"lice_feed","treated_in":3}}},"2027-01-08"]},"acknowledged"],[{"dead":3},{"count":10}],[{"remaining_count":3},{"count":31900}],[{"remaining_weight":[3,2]},{"weight":2700}],[{"source_difference":{"pen":3,"booked":52000,"moved":20000,"remaining":31900,"dead":10}},{"reason":"escape"}],["signature",{"name":"Morag"}]]}}
