{"stet_version":2,"farm":{"pens":[{"stock":{"count":43400,"grams":205740000,"hold":{"until":"2027-03-10","treatment":"lice_bath","treated_in":7}},"as_of":"2027-03-01"},{"stock":{"count":46250,"grams":188625000,"hold":{"until":"2027-02-24","treatment":"lice_bath","treated_in":2}},"as_of":"2027-03-01"},{"stock":{"count":57000,"grams":185900000,"hold":{"until":"2027-04-04","treatment":"lice_feed","treated_in":3}},"as_of":"2027-03-01"},{"stock":{"count":0,"grams":0},"as_of":"2027-02-15"},{"stock":{"count":14600,"grams":51440000,"hold":{"until":"2027-03-10","treatment":"lice_bath","treated_in":7}},"as_of":"2027-03-01"},{"stock":{"count":30500,"grams":74725000,"hold":{"until":"2027-04-28","treatment":"antibiotic","treated_in":6}},"as_of":"2027-02-15"},{"stock":{"count":13900,"grams":38920000,"hold":{"until":"2027-03-10","treatment":"lice_bath","treated_in":7}},"as_of":"2027-03-01"},{"stock":{"count":0,"grams":0},"as_of":"2027-02-15"}]},"records":[{"transfer":{"date":"2027-03-01","source":5,"booked":{"count":24600,"grams":95940000},"groups":1,"deliveries":[{"pen":1,"grade":"ungraded","booked":{"count":38400,"grams":186240000},"residents":{"count":38400,"grams":186240000},"arrivals":{"count":5000,"grams":19500000}}],"dead":0,"remaining":{"count":19600,"grams":76440000},"is_remainder_estimated":true,"signed_by":"Morag","write_offs":[],"is_moved_weight_estimated":true,"is_remainder_weight_estimated":true,"exposures":[],"harvested":{"count":0,"grams":0},"doubts":[],"harvests_reached":[]}},{"transfer":{"date":"2027-03-01","source":5,"booked":{"count":19600,"grams":76440000},"groups":1,"deliveries":[{"pen":2,"grade":"ungraded","booked":{"count":41250,"grams":169125000,"hold":{"until":"2027-02-24","treatment":"lice_bath","treated_in":2}},"residents":{"count":41250,"grams":169125000,"hold":{"until":"2027-02-24","treatment":"lice_bath","treated_in":2}},"arrivals":{"count":5000,"grams":19500000}}],"dead":0,"remaining":{"count":14600,"grams":56940000},"is_remainder_estimated":true,"signed_by":"Morag","write_offs":[],"is_moved_weight_estimated":true,"is_remainder_weight_estimated":true,"exposures":[],"harvested":{"count":0,"grams":0},"doubts":[],"harvests_reached":[]}},{"transfer":{"date":"2027-03-01","source":5,"booked":{"count":14600,"grams":56940000},"groups":1,"deliveries":[{"pen":3,"grade":"ungraded","booked":{"count":52000,"grams":166400000,"hold":{"until":"2027-04-04","treatment":"lice_feed","treated_in":3}},"residents":{"count":52000,"grams":166400000,"hold":{"until":"2027-04-04","treatment":"lice_feed","treated_in":3}},"arrivals":{"count":5000,"grams":19500000}}],"dead":0,"remaining":{"count":9600,"grams":37440000},"is_remainder_estimated":true,"signed_by":"Morag","write_offs":[],"is_moved_weight_estimated":true,"is_remainder_weight_estimated":true,"exposures":[],"harvested":{"count":0,"grams":0},"doubts":[],"harvests_reached":[]}},{"transfer":{"date":"2027-03-01","source":7,"booked":{"count":18900,"grams":52920000,"hold":{"until":"2027-03-10","treatment":"lice_bath","treated_in":7}},"groups":1,"deliveries":[{"pen":5,"grade":"ungraded","booked":{"count":9600,"grams":37440000},"residents":{"count":9600,"grams":37440000},"arrivals":{"count":5000,"grams":14000000,"hold":{"until":"2027-03-10","treatment":"lice_bath","treated_in":7}}}],"dead":0,"remaining":{"count":13900,"grams":38920000,"hold":{"until":"2027-03-10","treatment":"lice_bath","treated_in":7}},"is_remainder_estimated":true,"signed_by":"Morag","write_offs":[],"is_moved_weight_estimated":true,"is_remainder_weight_estimated":true,"exposures":[{"pen":1,"booked":{"count":43400,"grams":205740000},"hold":{"until":"2027-03-10","treatment":"lice_bath","treated_in":7},"through":5,"record":1,"were_found":false}],"harvested":{"count":0,"grams":0},"doubts":[],"harvests_reached":[]}}],"draft":[],"latest":{"farm_before":{"pens":[{"stock":{"count":43400,"grams":205740000},"as_of":"2027-03-01"},{"stock":{"count":46250,"grams":188625000,"hold":{"until":"2027-02-24","treatment":"lice_bath","treated_in":2}},"as_of":"2027-03-01"},{"stock":{"count":57000,"grams":185900000,"hold":{"until":"2027-04-04","treatment":"lice_feed","treated_in":3}},"as_of":"2027-03-01"},{"stock":{"count":0,"grams":0},"as_of":"2027-02-15"},{"stock":{"count":9600,"grams":37440000},"as_of":"2027-03-01"},{"stock":{"count":30500,"grams":74725000,"hold":{"until":"2027-04-28","treatment":"antibiotic","treated_in":6}},"as_of":"2027-02-15"},{"stock":{"count":18900,"grams":52920000,"hold":{"until":"2027-03-10","treatment":"lice_bath","treated_in":7}},"as_of":"2027-02-15"},{"stock":{"count":0,"grams":0},"as_of":"2027-02-15"}]},"replies":[["date",{"date":"2027-03-01"}],["source",{"pen":7}],[{"is_whole":7},"no"],[{"is_graded":7},"no"],[{"destination":{"source":7,"grade":"ungraded"}},{"pen":5}],[{"is_stocked":5},"yes"],[{"count":{"source":7,"grade":"ungraded"}},{"count":5000}],[{"weight":{"source":7,"grade":"ungraded"}},"estimate"],[{"held_pen":[7,{"pen":5,"grade":"ungraded","booked":{"count":9600,"grams":37440000},"residents":{"count":9600,"grams":37440000},"arrivals":{"count":5000,"grams":14000000,"hold":{"until":"2027-03-10","treatment":"lice_bath","treated_in":7}}},"2027-03-01"]},"acknowledged"],[{"dead":7},{"count":0}],[{"remainder_count":{"source":7,"moved":["ungraded"]}},"estimate"],[{"remainder_weight":{"source":7,"moved":["ungraded"]}},"estimate"],[{"arrived_first":[{"source":7,"grade":"ungraded"},5,1]},"yes"],[{"arrived_first":[{"source":7,"grade":"ungraded"},5,2]},"no"],[{"exposed_pen":[7,{"pen":1,"booked":{"count":43400,"grams":205740000},"hold":{"until":"2027-03-10","treatment":"lice_bath","treated_in":7},"through":5,"record":1,"were_found":false},"2027-03-01"]},"acknowledged"],["signature",{"name":"Morag"}]]},"withdrawn":[]}