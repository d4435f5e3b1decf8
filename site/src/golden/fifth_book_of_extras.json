{"stet_version":2,"farm":{"pens":[{"stock":{"count":24000,"grams":116400000,"hold":{"until":"2027-03-10","treatment":"unnamed","treated_in":1}},"as_of":"2027-03-01"},{"stock":{"count":50250,"grams":210575000,"hold":{"until":"2027-03-10","treatment":"unnamed","treated_in":1}},"as_of":"2027-03-01"},{"stock":{"count":52000,"grams":166400000,"hold":{"until":"2027-04-04","treatment":"lice_feed","treated_in":3}},"as_of":"2027-02-15"},{"stock":{"count":4000,"grams":14000000,"hold":{"until":"2027-03-10","treatment":"unnamed","treated_in":1}},"as_of":"2027-03-01"},{"stock":{"count":26600,"grams":113240000,"hold":{"until":"2027-03-10","treatment":"unnamed","treated_in":1}},"as_of":"2027-03-01"},{"stock":{"count":30500,"grams":74725000,"hold":{"until":"2027-04-28","treatment":"antibiotic","treated_in":6}},"as_of":"2027-02-15"},{"stock":{"count":18900,"grams":52920000,"hold":{"until":"2027-03-10","treatment":"lice_bath","treated_in":7}},"as_of":"2027-02-15"},{"stock":{"count":0,"grams":0},"as_of":"2027-02-15"}]},"records":[{"transfer":{"date":"2027-03-01","source":1,"booked":{"count":38400,"grams":186240000},"groups":1,"deliveries":[{"pen":2,"grade":"ungraded","booked":{"count":41250,"grams":169125000,"hold":{"until":"2027-02-24","treatment":"lice_bath","treated_in":2}},"residents":{"count":41250,"grams":169125000,"hold":{"until":"2027-02-24","treatment":"lice_bath","treated_in":2}},"arrivals":{"count":5000,"grams":24250000}}],"dead":0,"remaining":{"count":33400,"grams":161990000},"is_remainder_estimated":true,"signed_by":"Morag","write_offs":[],"is_moved_weight_estimated":true,"is_remainder_weight_estimated":true,"exposures":[],"harvested":{"count":0,"grams":0},"doubts":[],"harvests_reached":[]}},{"transfer":{"date":"2027-03-01","source":5,"booked":{"count":24600,"grams":95940000},"groups":2,"deliveries":[{"pen":4,"grade":"smaller","booked":{"count":0,"grams":0},"residents":{"count":0,"grams":0},"arrivals":{"count":4000,"grams":14000000}},{"pen":2,"grade":"larger","booked":{"count":46250,"grams":193375000,"hold":{"until":"2027-02-24","treatment":"lice_bath","treated_in":2}},"residents":{"count":46250,"grams":193375000,"hold":{"until":"2027-02-24","treatment":"lice_bath","treated_in":2}},"arrivals":{"count":4000,"grams":17200000}}],"dead":0,"remaining":{"count":16600,"grams":64740000},"is_remainder_estimated":false,"signed_by":"Morag","write_offs":[],"is_moved_weight_estimated":false,"is_remainder_weight_estimated":false,"exposures":[],"harvested":{"count":0,"grams":0},"doubts":[],"harvests_reached":[]}},{"transfer":{"date":"2027-03-01","source":1,"booked":{"count":33400,"grams":161990000},"groups":1,"deliveries":[{"pen":5,"grade":"ungraded","booked":{"count":16600,"grams":64740000},"residents":{"count":16600,"grams":64740000},"arrivals":{"count":10000,"grams":48500000,"hold":{"until":"2027-03-10","treatment":"unnamed","treated_in":1}}}],"dead":0,"remaining":{"count":24000,"grams":116400000,"hold":{"until":"2027-03-10","treatment":"unnamed","treated_in":1}},"is_remainder_estimated":false,"difference":{"fish":600,"reason":"unknown"},"signed_by":"Morag","write_offs":[],"is_moved_weight_estimated":false,"is_remainder_weight_estimated":false,"extra_fish":{"hold":{"until":"2027-03-10","treatment":"unnamed","treated_in":1}},"exposures":[{"pen":2,"booked":{"count":50250,"grams":210575000,"hold":{"until":"2027-02-24","treatment":"lice_bath","treated_in":2}},"hold":{"until":"2027-03-10","treatment":"unnamed","treated_in":1},"through":1,"record":1,"were_found":true},{"pen":4,"booked":{"count":4000,"grams":14000000},"hold":{"until":"2027-03-10","treatment":"unnamed","treated_in":1},"through":5,"record":2,"were_found":false}],"harvested":{"count":0,"grams":0},"doubts":[],"harvests_reached":[]}}],"draft":[],"latest":{"farm_before":{"pens":[{"stock":{"count":33400,"grams":161990000},"as_of":"2027-03-01"},{"stock":{"count":50250,"grams":210575000,"hold":{"until":"2027-02-24","treatment":"lice_bath","treated_in":2}},"as_of":"2027-03-01"},{"stock":{"count":52000,"grams":166400000,"hold":{"until":"2027-04-04","treatment":"lice_feed","treated_in":3}},"as_of":"2027-02-15"},{"stock":{"count":4000,"grams":14000000},"as_of":"2027-03-01"},{"stock":{"count":16600,"grams":64740000},"as_of":"2027-03-01"},{"stock":{"count":30500,"grams":74725000,"hold":{"until":"2027-04-28","treatment":"antibiotic","treated_in":6}},"as_of":"2027-02-15"},{"stock":{"count":18900,"grams":52920000,"hold":{"until":"2027-03-10","treatment":"lice_bath","treated_in":7}},"as_of":"2027-02-15"},{"stock":{"count":0,"grams":0},"as_of":"2027-02-15"}]},"replies":[["date",{"date":"2027-03-01"}],["source",{"pen":1}],[{"is_whole":1},"no"],[{"is_graded":1},"no"],[{"destination":{"source":1,"grade":"ungraded"}},{"pen":5}],[{"is_stocked":5},"yes"],[{"count":{"source":1,"grade":"ungraded"}},{"count":10000}],[{"weight":{"source":1,"grade":"ungraded"}},{"weight":4850}],[{"dead":1},{"count":0}],[{"remainder_count":{"source":1,"moved":["ungraded"]}},{"count":24000}],[{"remainder_weight":{"source":1,"moved":["ungraded"]}},{"weight":4850}],[{"source_difference":{"pen":1,"booked":33400,"moved":10000,"remaining":24000,"dead":0,"harvested":0}},{"reason":"unknown"}],[{"are_extras_held":[1,600]},"yes"],[{"extra_hold":[1,600]},{"date":"2027-03-10"}],[{"held_by_extras":[{"pen":5,"grade":"ungraded","booked":{"count":16600,"grams":64740000},"residents":{"count":16600,"grams":64740000},"arrivals":{"count":10000,"grams":48500000}},{"until":"2027-03-10","treatment":"unnamed","treated_in":1},"2027-03-01"]},"acknowledged"],[{"found_first":[1,600,1]},"not_sure"],[{"arrived_first":[{"source":1,"grade":"ungraded"},5,2]},"yes"],[{"exposed_pen":[1,{"pen":2,"booked":{"count":50250,"grams":210575000,"hold":{"until":"2027-02-24","treatment":"lice_bath","treated_in":2}},"hold":{"until":"2027-03-10","treatment":"unnamed","treated_in":1},"through":1,"record":1,"were_found":true},"2027-03-01"]},"acknowledged"],[{"exposed_pen":[1,{"pen":4,"booked":{"count":4000,"grams":14000000},"hold":{"until":"2027-03-10","treatment":"unnamed","treated_in":1},"through":5,"record":2,"were_found":false},"2027-03-01"]},"acknowledged"],["signature",{"name":"Morag"}]]},"withdrawn":[]}