{"farm":{"pens":[{"stock":{"count":0,"grams":0},"as_of":"2027-03-01"},{"stock":{"count":45850,"grams":187065000,"hold":{"until":"2027-02-24","treatment":"lice_bath","treated_in":2}},"as_of":"2027-03-01"},{"stock":{"count":52000,"grams":166400000,"hold":{"until":"2027-04-04","treatment":"lice_feed","treated_in":3}},"as_of":"2027-02-15"},{"stock":{"count":0,"grams":0},"as_of":"2027-02-15"},{"stock":{"count":21000,"grams":81900000},"as_of":"2027-03-01"},{"stock":{"count":38400,"grams":186240000},"as_of":"2027-03-01"},{"stock":{"count":18900,"grams":52920000,"hold":{"until":"2027-03-10","treatment":"lice_bath","treated_in":7}},"as_of":"2027-02-15"},{"stock":{"count":0,"grams":0},"as_of":"2027-02-15"}]},"records":[{"date":"2027-03-01","source":1,"booked":{"count":38400,"grams":186240000},"groups":1,"deliveries":[{"pen":6,"grade":"ungraded","booked":{"count":30500,"grams":74725000,"hold":{"until":"2027-04-28","treatment":"antibiotic","treated_in":6}},"residents":{"count":0,"grams":0},"arrivals":{"count":38400,"grams":186240000},"difference":{"fish":-30500,"reason":"unknown"}}],"dead":0,"remaining":{"count":0,"grams":0},"is_remainder_estimated":false,"signed_by":"Morag"},{"date":"2027-03-01","source":5,"booked":{"count":24600,"grams":95940000},"groups":1,"deliveries":[{"pen":2,"grade":"ungraded","booked":{"count":41250,"grams":169125000,"hold":{"until":"2027-02-24","treatment":"lice_bath","treated_in":2}},"residents":{"count":41250,"grams":169125000,"hold":{"until":"2027-02-24","treatment":"lice_bath","treated_in":2}},"arrivals":{"count":4600,"grams":17940000}}],"dead":0,"remaining":{"count":21000,"grams":81900000},"is_remainder_estimated":false,"difference":{"fish":1000,"reason":"unknown"},"signed_by":"Morag"}],"draft":[["date",{"date":"2027-03-01"}],["source",{"pen":7}],[{"is_whole":7},"yes"],[{"is_graded":7},"no"],[{"destination":{"source":7,"grade":"ungraded"}},{"pen":4}],[{"is_stocked":4},"no"],[{"count":{"source":7,"grade":"ungraded"}},{"count":18900}],[{"weight":{"source":7,"grade":"ungraded"}},"estimate"],[{"held_pen":[7,{"pen":4,"grade":"ungraded","booked":{"count":0,"grams":0},"residents":{"count":0,"grams":0},"arrivals":{"count":18900,"grams":52920000,"hold":{"until":"2027-03-10","treatment":"lice_bath","treated_in":7}}},"2027-03-01"]},"acknowledged"],[{"dead":7},{"count":0}],["signature",{"name":"Morag"}]],"latest":{"farm_before":{"pens":[{"stock":{"count":0,"grams":0},"as_of":"2027-03-01"},{"stock":{"count":41250,"grams":169125000,"hold":{"until":"2027-02-24","treatment":"lice_bath","treated_in":2}},"as_of":"2027-02-15"},{"stock":{"count":52000,"grams":166400000,"hold":{"until":"2027-04-04","treatment":"lice_feed","treated_in":3}},"as_of":"2027-02-15"},{"stock":{"count":0,"grams":0},"as_of":"2027-02-15"},{"stock":{"count":24600,"grams":95940000},"as_of":"2027-02-15"},{"stock":{"count":38400,"grams":186240000},"as_of":"2027-03-01"},{"stock":{"count":18900,"grams":52920000,"hold":{"until":"2027-03-10","treatment":"lice_bath","treated_in":7}},"as_of":"2027-02-15"},{"stock":{"count":0,"grams":0},"as_of":"2027-02-15"}]},"replies":[["date",{"date":"2027-03-01"}],["source",{"pen":5}],[{"is_whole":5},"no"],[{"is_graded":5},"no"],[{"destination":{"source":5,"grade":"ungraded"}},{"pen":2}],[{"is_stocked":2},"yes"],[{"count":{"source":5,"grade":"ungraded"}},{"count":4600}],[{"weight":{"source":5,"grade":"ungraded"}},{"weight":3900}],[{"dead":5},{"count":0}],[{"remainder_count":{"source":5,"moved":["ungraded"]}},{"count":21000}],[{"remainder_weight":{"source":5,"moved":["ungraded"]}},"estimate"],[{"source_difference":{"pen":5,"booked":24600,"moved":4600,"remaining":21000,"dead":0}},{"reason":"unknown"}],["signature",{"name":"Morag"}]]}}