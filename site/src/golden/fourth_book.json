{"stet_version":2,"farm":{"pens":[{"stock":{"count":30000,"grams":145500000,"hold":{"until":"2027-02-25","treatment":"lice_bath","treated_in":1}},"as_of":"2027-02-21"},{"stock":{"count":41250,"grams":169125000,"hold":{"until":"2027-02-24","treatment":"lice_bath","treated_in":2}},"as_of":"2027-02-15"},{"stock":{"count":52000,"grams":166400000,"hold":{"until":"2027-04-04","treatment":"lice_feed","treated_in":3}},"as_of":"2027-02-15"},{"stock":{"count":8000,"grams":38800000,"hold":{"until":"2027-02-25","treatment":"lice_bath","treated_in":1}},"as_of":"2027-02-23"},{"stock":{"count":24600,"grams":95940000},"as_of":"2027-02-15"},{"stock":{"count":30500,"grams":74725000,"hold":{"until":"2027-04-28","treatment":"antibiotic","treated_in":6}},"as_of":"2027-02-15"},{"stock":{"count":18900,"grams":52920000,"hold":{"until":"2027-03-10","treatment":"lice_bath","treated_in":7}},"as_of":"2027-02-15"},{"stock":{"count":0,"grams":0},"as_of":"2027-02-15"}]},"records":[{"transfer":{"date":"2027-02-21","source":1,"booked":{"count":38400,"grams":186240000},"groups":1,"deliveries":[{"pen":4,"grade":"ungraded","booked":{"count":0,"grams":0},"residents":{"count":0,"grams":0},"arrivals":{"count":8400,"grams":40740000}}],"dead":0,"remaining":{"count":30000,"grams":145500000},"is_remainder_estimated":false,"signed_by":"Morag","write_offs":[],"is_moved_weight_estimated":false,"is_remainder_weight_estimated":false,"exposures":[],"harvested":{"count":0,"grams":0},"doubts":[],"harvests_reached":[]}},{"transfer":{"date":"2027-02-23","source":4,"booked":{"count":8400,"grams":40740000},"groups":1,"deliveries":[],"dead":0,"remaining":{"count":8000,"grams":38800000},"is_remainder_estimated":false,"signed_by":"Morag","write_offs":[],"is_moved_weight_estimated":false,"is_remainder_weight_estimated":false,"exposures":[],"harvested":{"count":400,"grams":1940000},"doubts":[],"harvests_reached":[]}},{"treatment":{"first_day":"2027-02-20","pen":1,"treatment":"lice_bath","last_day":"2027-02-20","period":35,"sea":70,"until":"2027-02-25","as_of":"2027-02-21","changes":[{"pen":1,"before":{"count":30000,"grams":145500000},"after":{"count":30000,"grams":145500000,"hold":{"until":"2027-02-25","treatment":"lice_bath","treated_in":1}}},{"pen":4,"before":{"count":8000,"grams":38800000},"after":{"count":8000,"grams":38800000,"hold":{"until":"2027-02-25","treatment":"lice_bath","treated_in":1}}}],"doubts":[{"harvest":{"record":2,"date":"2027-02-23","fish":400},"hold":{"until":"2027-02-25","treatment":"lice_bath","treated_in":1}}],"signed_by":"Ewan"}}],"draft":[],"latest":{"farm_before":{"pens":[{"stock":{"count":30000,"grams":145500000},"as_of":"2027-02-21"},{"stock":{"count":41250,"grams":169125000,"hold":{"until":"2027-02-24","treatment":"lice_bath","treated_in":2}},"as_of":"2027-02-15"},{"stock":{"count":52000,"grams":166400000,"hold":{"until":"2027-04-04","treatment":"lice_feed","treated_in":3}},"as_of":"2027-02-15"},{"stock":{"count":8000,"grams":38800000},"as_of":"2027-02-23"},{"stock":{"count":24600,"grams":95940000},"as_of":"2027-02-15"},{"stock":{"count":30500,"grams":74725000,"hold":{"until":"2027-04-28","treatment":"antibiotic","treated_in":6}},"as_of":"2027-02-15"},{"stock":{"count":18900,"grams":52920000,"hold":{"until":"2027-03-10","treatment":"lice_bath","treated_in":7}},"as_of":"2027-02-15"},{"stock":{"count":0,"grams":0},"as_of":"2027-02-15"}]},"replies":[["first_day",{"date":"2027-02-20"}],["treated_pen",{"pen":1}],["treatment",{"treatment":"lice_bath"}],[{"last_day":"2027-02-20"},{"date":"2027-02-20"}],[{"period":"lice_bath"},{"period":35}],["temperature",{"temperature":70}],[{"held_by_treatment":[{"pen":1,"before":{"count":30000,"grams":145500000},"after":{"count":30000,"grams":145500000,"hold":{"until":"2027-02-25","treatment":"lice_bath","treated_in":1}}},"2027-02-20"]},"acknowledged"],[{"held_by_treatment":[{"pen":4,"before":{"count":8000,"grams":38800000},"after":{"count":8000,"grams":38800000,"hold":{"until":"2027-02-25","treatment":"lice_bath","treated_in":1}}},"2027-02-20"]},"acknowledged"],[{"doubted_harvest":{"harvest":{"record":2,"date":"2027-02-23","fish":400},"hold":{"until":"2027-02-25","treatment":"lice_bath","treated_in":1}}},"acknowledged"],["signature",{"name":"Ewan"}]]},"withdrawn":[]}