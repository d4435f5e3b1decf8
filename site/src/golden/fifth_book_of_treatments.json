{"stet_version":2,"farm":{"pens":[{"stock":{"count":38400,"grams":186240000},"as_of":"2027-02-15"},{"stock":{"count":41250,"grams":169125000,"hold":{"until":"2027-02-24","treatment":"lice_bath","treated_in":2}},"as_of":"2027-02-15"},{"stock":{"count":52000,"grams":166400000,"hold":{"until":"2027-04-04","treatment":"lice_feed","treated_in":3}},"as_of":"2027-02-15"},{"stock":{"count":0,"grams":0},"as_of":"2027-02-15"},{"stock":{"count":20600,"grams":80340000,"hold":{"until":"2027-02-25","treatment":"lice_bath","treated_in":5}},"as_of":"2027-02-22"},{"stock":{"count":30500,"grams":74725000,"hold":{"until":"2027-04-28","treatment":"antibiotic","treated_in":6}},"as_of":"2027-02-15"},{"stock":{"count":18900,"grams":52920000,"hold":{"until":"2027-03-10","treatment":"lice_bath","treated_in":7}},"as_of":"2027-02-15"},{"stock":{"count":0,"grams":0},"as_of":"2027-02-15"}]},"records":[{"transfer":{"date":"2027-02-22","source":5,"booked":{"count":24600,"grams":95940000},"groups":1,"deliveries":[],"dead":0,"remaining":{"count":20600,"grams":80340000},"is_remainder_estimated":false,"signed_by":"Morag","write_offs":[],"is_moved_weight_estimated":false,"is_remainder_weight_estimated":false,"exposures":[],"harvested":{"count":4000,"grams":15600000},"doubts":[],"harvests_reached":[]}},{"treatment":{"first_day":"2027-02-20","pen":5,"treatment":"lice_bath","last_day":"2027-02-20","period":35,"sea":70,"until":"2027-02-25","as_of":"2027-02-22","changes":[{"pen":5,"before":{"count":20600,"grams":80340000},"after":{"count":20600,"grams":80340000,"hold":{"until":"2027-02-25","treatment":"lice_bath","treated_in":5}}}],"doubts":[{"harvest":{"record":1,"date":"2027-02-22","fish":4000},"hold":{"until":"2027-02-25","treatment":"lice_bath","treated_in":5}}],"signed_by":"Ewan","filed_on":"2027-03-01"}}],"draft":[["first_day",{"date":"2026-12-01"}],["treated_pen",{"pen":1}],["treatment",{"treatment":"antibiotic"}],[{"last_day":"2026-12-01"},{"date":"2026-12-11"}],[{"period":"antibiotic"},{"period":500}],["temperature",{"temperature":50}],[{"held_by_treatment":[{"pen":1,"before":{"count":38400,"grams":186240000},"after":{"count":38400,"grams":186240000,"hold":{"until":"2027-03-21","treatment":"antibiotic","treated_in":1}}},"2026-12-01"]},"acknowledged"],["signature",{"name":"Morag"}]],"withdrawn":[3]}