{"folders":[{"policy":{"stet_version":2,"number":"AU-1041","holder":"Maria Alvarez","start":"2026-01-01","history":{"length":365,"opening":{"vehicles":[{"car":{"plate":"7KLM204","model":"Honda Civic","body":"sedan"},"cover":"liability","driver":"Maria Alvarez"}],"drivers":[{"name":"Maria Alvarez","age":"adult"}],"address":{"street":"14 Alder Lane","area":"suburb"}},"entries":[{"amendment":1,"day":67,"written":{"add_driver":{"name":"Daniel Alvarez","age":"adult"}}},{"amendment":1,"day":67,"written":{"add_vehicle":{"car":{"plate":"4PRT918","model":"Ford Ranger","body":"pickup"},"cover":"liability","driver":"Daniel Alvarez"}}},{"amendment":7,"day":131,"written":{"set_cover":[{"plate":"4PRT918","model":"Ford Ranger","body":"pickup"},"liability","full"]}},{"amendment":2,"day":195,"written":{"add_driver":{"name":"Leo Alvarez","age":"young"}}},{"amendment":2,"day":195,"written":{"set_cover":[{"plate":"7KLM204","model":"Honda Civic","body":"sedan"},"liability","full"]}},{"amendment":5,"day":212,"written":{"replace_vehicle":[{"plate":"7KLM204","model":"Honda Civic","body":"sedan"},{"car":{"plate":"9TRV551","model":"Toyota RAV4","body":"suv"},"cover":"liability","driver":"Maria Alvarez"}]}},{"amendment":3,"day":235,"written":{"move":[{"street":"14 Alder Lane","area":"suburb"},{"street":"220 Harbor Street","area":"city"}]}},{"amendment":6,"day":243,"written":{"replace_vehicle":[{"plate":"4PRT918","model":"Ford Ranger","body":"pickup"},{"car":{"plate":"5KIA300","model":"Kia Niro","body":"suv"},"cover":"liability","driver":"Daniel Alvarez"}]},"decision":{"rewrite":{"replace_vehicle":[{"plate":"4PRT918","model":"Ford Ranger","body":"pickup"},{"car":{"plate":"5KIA300","model":"Kia Niro","body":"suv"},"cover":"full","driver":"Daniel Alvarez"}]}}}]},"notices":[{"amendment":1,"day":67,"reported":"2026-03-09","reason":"Daniel and his pickup join the policy","changes":[{"add_driver":{"name":"Daniel Alvarez","age":"adult"}},{"add_vehicle":{"car":{"plate":"4PRT918","model":"Ford Ranger","body":"pickup"},"cover":"liability","driver":"Daniel Alvarez"}}],"later":[],"stretches":[{"from":0,"until":67,"was":{"vehicles":[{"car":{"plate":"7KLM204","model":"Honda Civic","body":"sedan"},"cover":"liability","driver":"Maria Alvarez"}],"drivers":[{"name":"Maria Alvarez","age":"adult"}],"address":{"street":"14 Alder Lane","area":"suburb"}},"now":{"vehicles":[{"car":{"plate":"7KLM204","model":"Honda Civic","body":"sedan"},"cover":"liability","driver":"Maria Alvarez"}],"drivers":[{"name":"Maria Alvarez","age":"adult"}],"address":{"street":"14 Alder Lane","area":"suburb"}},"old_price":11747,"new_price":11747},{"from":67,"until":365,"was":{"vehicles":[{"car":{"plate":"7KLM204","model":"Honda Civic","body":"sedan"},"cover":"liability","driver":"Maria Alvarez"}],"drivers":[{"name":"Maria Alvarez","age":"adult"}],"address":{"street":"14 Alder Lane","area":"suburb"}},"now":{"vehicles":[{"car":{"plate":"7KLM204","model":"Honda Civic","body":"sedan"},"cover":"liability","driver":"Maria Alvarez"},{"car":{"plate":"4PRT918","model":"Ford Ranger","body":"pickup"},"cover":"liability","driver":"Daniel Alvarez"}],"drivers":[{"name":"Maria Alvarez","age":"adult"},{"name":"Daniel Alvarez","age":"adult"}],"address":{"street":"14 Alder Lane","area":"suburb"}},"old_price":52253,"new_price":111036}],"charges":[{"day":0,"was":64000,"now":64000},{"amendment":1,"day":67,"now":58783}],"old_total":64000,"new_total":122783},{"amendment":2,"day":195,"reported":"2026-07-15","reason":"Leo has passed his driving test","changes":[{"add_driver":{"name":"Leo Alvarez","age":"young"}},{"set_cover":[{"plate":"7KLM204","model":"Honda Civic","body":"sedan"},"liability","full"]}],"later":[],"stretches":[{"from":0,"until":67,"was":{"vehicles":[{"car":{"plate":"7KLM204","model":"Honda Civic","body":"sedan"},"cover":"liability","driver":"Maria Alvarez"}],"drivers":[{"name":"Maria Alvarez","age":"adult"}],"address":{"street":"14 Alder Lane","area":"suburb"}},"now":{"vehicles":[{"car":{"plate":"7KLM204","model":"Honda Civic","body":"sedan"},"cover":"liability","driver":"Maria Alvarez"}],"drivers":[{"name":"Maria Alvarez","age":"adult"}],"address":{"street":"14 Alder Lane","area":"suburb"}},"old_price":11747,"new_price":11747},{"from":67,"until":195,"was":{"vehicles":[{"car":{"plate":"7KLM204","model":"Honda Civic","body":"sedan"},"cover":"liability","driver":"Maria Alvarez"},{"car":{"plate":"4PRT918","model":"Ford Ranger","body":"pickup"},"cover":"liability","driver":"Daniel Alvarez"}],"drivers":[{"name":"Maria Alvarez","age":"adult"},{"name":"Daniel Alvarez","age":"adult"}],"address":{"street":"14 Alder Lane","area":"suburb"}},"now":{"vehicles":[{"car":{"plate":"7KLM204","model":"Honda Civic","body":"sedan"},"cover":"liability","driver":"Maria Alvarez"},{"car":{"plate":"4PRT918","model":"Ford Ranger","body":"pickup"},"cover":"liability","driver":"Daniel Alvarez"}],"drivers":[{"name":"Maria Alvarez","age":"adult"},{"name":"Daniel Alvarez","age":"adult"}],"address":{"street":"14 Alder Lane","area":"suburb"}},"old_price":47693,"new_price":47693},{"from":195,"until":365,"was":{"vehicles":[{"car":{"plate":"7KLM204","model":"Honda Civic","body":"sedan"},"cover":"liability","driver":"Maria Alvarez"},{"car":{"plate":"4PRT918","model":"Ford Ranger","body":"pickup"},"cover":"liability","driver":"Daniel Alvarez"}],"drivers":[{"name":"Maria Alvarez","age":"adult"},{"name":"Daniel Alvarez","age":"adult"}],"address":{"street":"14 Alder Lane","area":"suburb"}},"now":{"vehicles":[{"car":{"plate":"7KLM204","model":"Honda Civic","body":"sedan"},"cover":"full","driver":"Maria Alvarez"},{"car":{"plate":"4PRT918","model":"Ford Ranger","body":"pickup"},"cover":"liability","driver":"Daniel Alvarez"}],"drivers":[{"name":"Maria Alvarez","age":"adult"},{"name":"Daniel Alvarez","age":"adult"},{"name":"Leo Alvarez","age":"young"}],"address":{"street":"14 Alder Lane","area":"suburb"}},"old_price":63343,"new_price":94083}],"charges":[{"day":0,"was":64000,"now":64000},{"amendment":1,"day":67,"was":58783,"now":58783},{"amendment":2,"day":195,"now":30740}],"old_total":122783,"new_total":153523},{"amendment":3,"day":235,"reported":"2026-08-24","reason":"The family has moved into town","changes":[{"move":[{"street":"14 Alder Lane","area":"suburb"},{"street":"220 Harbor Street","area":"city"}]}],"later":[],"stretches":[{"from":0,"until":67,"was":{"vehicles":[{"car":{"plate":"7KLM204","model":"Honda Civic","body":"sedan"},"cover":"liability","driver":"Maria Alvarez"}],"drivers":[{"name":"Maria Alvarez","age":"adult"}],"address":{"street":"14 Alder Lane","area":"suburb"}},"now":{"vehicles":[{"car":{"plate":"7KLM204","model":"Honda Civic","body":"sedan"},"cover":"liability","driver":"Maria Alvarez"}],"drivers":[{"name":"Maria Alvarez","age":"adult"}],"address":{"street":"14 Alder Lane","area":"suburb"}},"old_price":11747,"new_price":11747},{"from":67,"until":195,"was":{"vehicles":[{"car":{"plate":"7KLM204","model":"Honda Civic","body":"sedan"},"cover":"liability","driver":"Maria Alvarez"},{"car":{"plate":"4PRT918","model":"Ford Ranger","body":"pickup"},"cover":"liability","driver":"Daniel Alvarez"}],"drivers":[{"name":"Maria Alvarez","age":"adult"},{"name":"Daniel Alvarez","age":"adult"}],"address":{"street":"14 Alder Lane","area":"suburb"}},"now":{"vehicles":[{"car":{"plate":"7KLM204","model":"Honda Civic","body":"sedan"},"cover":"liability","driver":"Maria Alvarez"},{"car":{"plate":"4PRT918","model":"Ford Ranger","body":"pickup"},"cover":"liability","driver":"Daniel Alvarez"}],"drivers":[{"name":"Maria Alvarez","age":"adult"},{"name":"Daniel Alvarez","age":"adult"}],"address":{"street":"14 Alder Lane","area":"suburb"}},"old_price":47693,"new_price":47693},{"from":195,"until":235,"was":{"vehicles":[{"car":{"plate":"7KLM204","model":"Honda Civic","body":"sedan"},"cover":"full","driver":"Maria Alvarez"},{"car":{"plate":"4PRT918","model":"Ford Ranger","body":"pickup"},"cover":"liability","driver":"Daniel Alvarez"}],"drivers":[{"name":"Maria Alvarez","age":"adult"},{"name":"Daniel Alvarez","age":"adult"},{"name":"Leo Alvarez","age":"young"}],"address":{"street":"14 Alder Lane","area":"suburb"}},"now":{"vehicles":[{"car":{"plate":"7KLM204","model":"Honda Civic","body":"sedan"},"cover":"full","driver":"Maria Alvarez"},{"car":{"plate":"4PRT918","model":"Ford Ranger","body":"pickup"},"cover":"liability","driver":"Daniel Alvarez"}],"drivers":[{"name":"Maria Alvarez","age":"adult"},{"name":"Daniel Alvarez","age":"adult"},{"name":"Leo Alvarez","age":"young"}],"address":{"street":"14 Alder Lane","area":"suburb"}},"old_price":22137,"new_price":22137},{"from":235,"until":365,"was":{"vehicles":[{"car":{"plate":"7KLM204","model":"Honda Civic","body":"sedan"},"cover":"full","driver":"Maria Alvarez"},{"car":{"plate":"4PRT918","model":"Ford Ranger","body":"pickup"},"cover":"liability","driver":"Daniel Alvarez"}],"drivers":[{"name":"Maria Alvarez","age":"adult"},{"name":"Daniel Alvarez","age":"adult"},{"name":"Leo Alvarez","age":"young"}],"address":{"street":"14 Alder Lane","area":"suburb"}},"now":{"vehicles":[{"car":{"plate":"7KLM204","model":"Honda Civic","body":"sedan"},"cover":"full","driver":"Maria Alvarez"},{"car":{"plate":"4PRT918","model":"Ford Ranger","body":"pickup"},"cover":"liability","driver":"Daniel Alvarez"}],"drivers":[{"name":"Maria Alvarez","age":"adult"},{"name":"Daniel Alvarez","age":"adult"},{"name":"Leo Alvarez","age":"young"}],"address":{"street":"220 Harbor Street","area":"city"}},"old_price":71946,"new_price":90751}],"charges":[{"day":0,"was":64000,"now":64000},{"amendment":1,"day":67,"was":58783,"now":58783},{"amendment":2,"day":195,"was":30740,"now":30740},{"amendment":3,"day":235,"now":18805}],"old_total":153523,"new_total":172328},{"amendment":4,"day":131,"reported":"2026-09-14","reason":"Traded in the Civic","changes":[{"replace_vehicle":[{"plate":"7KLM204","model":"Honda Civic","body":"sedan"},{"car":{"plate":"9TRV551","model":"Toyota RAV4","body":"suv"},"cover":"liability","driver":"Maria Alvarez"}]}],"later":[{"entry":{"amendment":2,"day":195,"written":{"add_driver":{"name":"Leo Alvarez","age":"young"}}},"is_absorbed":false},{"entry":{"amendment":2,"day":195,"written":{"set_cover":[{"plate":"7KLM204","model":"Honda Civic","body":"sedan"},"liability","full"]}},"conflict":{"change":{"set_cover":[{"plate":"7KLM204","model":"Honda Civic","body":"sedan"},"liability","full"]},"problem":{"car_missing":{"plate":"7KLM204","model":"Honda Civic","body":"sedan"}},"choices":[{"rewrite":{"set_cover":[{"plate":"9TRV551","model":"Toyota RAV4","body":"suv"},"liability","full"]}},{"rewrite":{"set_cover":[{"plate":"4PRT918","model":"Ford Ranger","body":"pickup"},"liability","full"]}},"withdraw"],"decision":{"rewrite":{"set_cover":[{"plate":"9TRV551","model":"Toyota RAV4","body":"suv"},"liability","full"]}}},"is_absorbed":false},{"entry":{"amendment":3,"day":235,"written":{"move":[{"street":"14 Alder Lane","area":"suburb"},{"street":"220 Harbor Street","area":"city"}]}},"is_absorbed":false}],"stretches":[{"from":0,"until":67,"was":{"vehicles":[{"car":{"plate":"7KLM204","model":"Honda Civic","body":"sedan"},"cover":"liability","driver":"Maria Alvarez"}],"drivers":[{"name":"Maria Alvarez","age":"adult"}],"address":{"street":"14 Alder Lane","area":"suburb"}},"now":{"vehicles":[{"car":{"plate":"7KLM204","model":"Honda Civic","body":"sedan"},"cover":"liability","driver":"Maria Alvarez"}],"drivers":[{"name":"Maria Alvarez","age":"adult"}],"address":{"street":"14 Alder Lane","area":"suburb"}},"old_price":11747,"new_price":11747},{"from":67,"until":131,"was":{"vehicles":[{"car":{"plate":"7KLM204","model":"Honda Civic","body":"sedan"},"cover":"liability","driver":"Maria Alvarez"},{"car":{"plate":"4PRT918","model":"Ford Ranger","body":"pickup"},"cover":"liability","driver":"Daniel Alvarez"}],"drivers":[{"name":"Maria Alvarez","age":"adult"},{"name":"Daniel Alvarez","age":"adult"}],"address":{"street":"14 Alder Lane","area":"suburb"}},"now":{"vehicles":[{"car":{"plate":"7KLM204","model":"Honda Civic","body":"sedan"},"cover":"liability","driver":"Maria Alvarez"},{"car":{"plate":"4PRT918","model":"Ford Ranger","body":"pickup"},"cover":"liability","driver":"Daniel Alvarez"}],"drivers":[{"name":"Maria Alvarez","age":"adult"},{"name":"Daniel Alvarez","age":"adult"}],"address":{"street":"14 Alder Lane","area":"suburb"}},"old_price":23846,"new_price":23846},{"from":131,"until":195,"was":{"vehicles":[{"car":{"plate":"7KLM204","model":"Honda Civic","body":"sedan"},"cover":"liability","driver":"Maria Alvarez"},{"car":{"plate":"4PRT918","model":"Ford Ranger","body":"pickup"},"cover":"liability","driver":"Daniel Alvarez"}],"drivers":[{"name":"Maria Alvarez","age":"adult"},{"name":"Daniel Alvarez","age":"adult"}],"address":{"street":"14 Alder Lane","area":"suburb"}},"now":{"vehicles":[{"car":{"plate":"9TRV551","model":"Toyota RAV4","body":"suv"},"cover":"liability","driver":"Maria Alvarez"},{"car":{"plate":"4PRT918","model":"Ford Ranger","body":"pickup"},"cover":"liability","driver":"Daniel Alvarez"}],"drivers":[{"name":"Maria Alvarez","age":"adult"},{"name":"Daniel Alvarez","age":"adult"}],"address":{"street":"14 Alder Lane","area":"suburb"}},"old_price":23847,"new_price":26301},{"from":195,"until":235,"was":{"vehicles":[{"car":{"plate":"7KLM204","model":"Honda Civic","body":"sedan"},"cover":"full","driver":"Maria Alvarez"},{"car":{"plate":"4PRT918","model":"Ford Ranger","body":"pickup"},"cover":"liability","driver":"Daniel Alvarez"}],"drivers":[{"name":"Maria Alvarez","age":"adult"},{"name":"Daniel Alvarez","age":"adult"},{"name":"Leo Alvarez","age":"young"}],"address":{"street":"14 Alder Lane","area":"suburb"}},"now":{"vehicles":[{"car":{"plate":"9TRV551","model":"Toyota RAV4","body":"suv"},"cover":"full","driver":"Maria Alvarez"},{"car":{"plate":"4PRT918","model":"Ford Ranger","body":"pickup"},"cover":"liability","driver":"Daniel Alvarez"}],"drivers":[{"name":"Maria Alvarez","age":"adult"},{"name":"Daniel Alvarez","age":"adult"},{"name":"Leo Alvarez","age":"young"}],"address":{"street":"14 Alder Lane","area":"suburb"}},"old_price":22137,"new_price":24899},{"from":235,"until":365,"was":{"vehicles":[{"car":{"plate":"7KLM204","model":"Honda Civic","body":"sedan"},"cover":"full","driver":"Maria Alvarez"},{"car":{"plate":"4PRT918","model":"Ford Ranger","body":"pickup"},"cover":"liability","driver":"Daniel Alvarez"}],"drivers":[{"name":"Maria Alvarez","age":"adult"},{"name":"Daniel Alvarez","age":"adult"},{"name":"Leo Alvarez","age":"young"}],"address":{"street":"220 Harbor Street","area":"city"}},"now":{"vehicles":[{"car":{"plate":"9TRV551","model":"Toyota RAV4","body":"suv"},"cover":"full","driver":"Maria Alvarez"},{"car":{"plate":"4PRT918","model":"Ford Ranger","body":"pickup"},"cover":"liability","driver":"Daniel Alvarez"}],"drivers":[{"name":"Maria Alvarez","age":"adult"},{"name":"Daniel Alvarez","age":"adult"},{"name":"Leo Alvarez","age":"young"}],"address":{"street":"220 Harbor Street","area":"city"}},"old_price":90751,"new_price":102419}],"charges":[{"day":0,"was":64000,"now":64000},{"amendment":1,"day":67,"was":58783,"now":58783},{"amendment":4,"day":131,"now":8975},{"amendment":2,"day":195,"was":30740,"now":35956},{"amendment":3,"day":235,"was":18805,"now":21498}],"old_total":172328,"new_total":189212},{"amendment":5,"day":212,"reason":"Traded in the Civic","changes":[{"replace_vehicle":[{"plate":"7KLM204","model":"Honda Civic","body":"sedan"},{"car":{"plate":"9TRV551","model":"Toyota RAV4","body":"suv"},"cover":"liability","driver":"Maria Alvarez"}]}],"later":[{"entry":{"amendment":2,"day":195,"written":{"add_driver":{"name":"Leo Alvarez","age":"young"}}},"is_absorbed":false},{"entry":{"amendment":2,"day":195,"written":{"set_cover":[{"plate":"7KLM204","model":"Honda Civic","body":"sedan"},"liability","full"]},"decision":{"rewrite":{"set_cover":[{"plate":"9TRV551","model":"Toyota RAV4","body":"suv"},"liability","full"]}}},"conflict":{"change":{"set_cover":[{"plate":"9TRV551","model":"Toyota RAV4","body":"suv"},"liability","full"]},"problem":{"car_missing":{"plate":"9TRV551","model":"Toyota RAV4","body":"suv"}},"choices":[{"restore":{"notice":4,"change":{"set_cover":[{"plate":"7KLM204","model":"Honda Civic","body":"sedan"},"liability","full"]},"is_whole":false}},{"rewrite":{"set_cover":[{"plate":"7KLM204","model":"Honda Civic","body":"sedan"},"liability","full"]}},{"rewrite":{"set_cover":[{"plate":"4PRT918","model":"Ford Ranger","body":"pickup"},"liability","full"]}},"withdraw"],"decision":{"restore":{"notice":4,"change":{"set_cover":[{"plate":"7KLM204","model":"Honda Civic","body":"sedan"},"liability","full"]},"is_whole":false}}},"is_absorbed":false},{"entry":{"amendment":3,"day":235,"written":{"move":[{"street":"14 Alder Lane","area":"suburb"},{"street":"220 Harbor Street","area":"city"}]}},"is_absorbed":false}],"stretches":[{"from":0,"until":67,"was":{"vehicles":[{"car":{"plate":"7KLM204","model":"Honda Civic","body":"sedan"},"cover":"liability","driver":"Maria Alvarez"}],"drivers":[{"name":"Maria Alvarez","age":"adult"}],"address":{"street":"14 Alder Lane","area":"suburb"}},"now":{"vehicles":[{"car":{"plate":"7KLM204","model":"Honda Civic","body":"sedan"},"cover":"liability","driver":"Maria Alvarez"}],"drivers":[{"name":"Maria Alvarez","age":"adult"}],"address":{"street":"14 Alder Lane","area":"suburb"}},"old_price":11747,"new_price":11747},{"from":67,"until":131,"was":{"vehicles":[{"car":{"plate":"7KLM204","model":"Honda Civic","body":"sedan"},"cover":"liability","driver":"Maria Alvarez"},{"car":{"plate":"4PRT918","model":"Ford Ranger","body":"pickup"},"cover":"liability","driver":"Daniel Alvarez"}],"drivers":[{"name":"Maria Alvarez","age":"adult"},{"name":"Daniel Alvarez","age":"adult"}],"address":{"street":"14 Alder Lane","area":"suburb"}},"now":{"vehicles":[{"car":{"plate":"7KLM204","model":"Honda Civic","body":"sedan"},"cover":"liability","driver":"Maria Alvarez"},{"car":{"plate":"4PRT918","model":"Ford Ranger","body":"pickup"},"cover":"liability","driver":"Daniel Alvarez"}],"drivers":[{"name":"Maria Alvarez","age":"adult"},{"name":"Daniel Alvarez","age":"adult"}],"address":{"street":"14 Alder Lane","area":"suburb"}},"old_price":23846,"new_price":23846},{"from":131,"until":195,"was":{"vehicles":[{"car":{"plate":"9TRV551","model":"Toyota RAV4","body":"suv"},"cover":"liability","driver":"Maria Alvarez"},{"car":{"plate":"4PRT918","model":"Ford Ranger","body":"pickup"},"cover":"liability","driver":"Daniel Alvarez"}],"drivers":[{"name":"Maria Alvarez","age":"adult"},{"name":"Daniel Alvarez","age":"adult"}],"address":{"street":"14 Alder Lane","area":"suburb"}},"now":{"vehicles":[{"car":{"plate":"7KLM204","model":"Honda Civic","body":"sedan"},"cover":"liability","driver":"Maria Alvarez"},{"car":{"plate":"4PRT918","model":"Ford Ranger","body":"pickup"},"cover":"liability","driver":"Daniel Alvarez"}],"drivers":[{"name":"Maria Alvarez","age":"adult"},{"name":"Daniel Alvarez","age":"adult"}],"address":{"street":"14 Alder Lane","area":"suburb"}},"old_price":26301,"new_price":23847},{"from":195,"until":212,"was":{"vehicles":[{"car":{"plate":"9TRV551","model":"Toyota RAV4","body":"suv"},"cover":"full","driver":"Maria Alvarez"},{"car":{"plate":"4PRT918","model":"Ford Ranger","body":"pickup"},"cover":"liability","driver":"Daniel Alvarez"}],"drivers":[{"name":"Maria Alvarez","age":"adult"},{"name":"Daniel Alvarez","age":"adult"},{"name":"Leo Alvarez","age":"young"}],"address":{"street":"14 Alder Lane","area":"suburb"}},"now":{"vehicles":[{"car":{"plate":"7KLM204","model":"Honda Civic","body":"sedan"},"cover":"full","driver":"Maria Alvarez"},{"car":{"plate":"4PRT918","model":"Ford Ranger","body":"pickup"},"cover":"liability","driver":"Daniel Alvarez"}],"drivers":[{"name":"Maria Alvarez","age":"adult"},{"name":"Daniel Alvarez","age":"adult"},{"name":"Leo Alvarez","age":"young"}],"address":{"street":"14 Alder Lane","area":"suburb"}},"old_price":10582,"new_price":9409},{"from":212,"until":235,"was":{"vehicles":[{"car":{"plate":"9TRV551","model":"Toyota RAV4","body":"suv"},"cover":"full","driver":"Maria Alvarez"},{"car":{"plate":"4PRT918","model":"Ford Ranger","body":"pickup"},"cover":"liability","driver":"Daniel Alvarez"}],"drivers":[{"name":"Maria Alvarez","age":"adult"},{"name":"Daniel Alvarez","age":"adult"},{"name":"Leo Alvarez","age":"young"}],"address":{"street":"14 Alder Lane","area":"suburb"}},"now":{"vehicles":[{"car":{"plate":"9TRV551","model":"Toyota RAV4","body":"suv"},"cover":"liability","driver":"Maria Alvarez"},{"car":{"plate":"4PRT918","model":"Ford Ranger","body":"pickup"},"cover":"liability","driver":"Daniel Alvarez"}],"drivers":[{"name":"Maria Alvarez","age":"adult"},{"name":"Daniel Alvarez","age":"adult"},{"name":"Leo Alvarez","age":"young"}],"address":{"street":"14 Alder Lane","area":"suburb"}},"old_price":14317,"new_price":10586},{"from":235,"until":365,"was":{"vehicles":[{"car":{"plate":"9TRV551","model":"Toyota RAV4","body":"suv"},"cover":"full","driver":"Maria Alvarez"},{"car":{"plate":"4PRT918","model":"Ford Ranger","body":"pickup"},"cover":"liability","driver":"Daniel Alvarez"}],"drivers":[{"name":"Maria Alvarez","age":"adult"},{"name":"Daniel Alvarez","age":"adult"},{"name":"Leo Alvarez","age":"young"}],"address":{"street":"220 Harbor Street","area":"city"}},"now":{"vehicles":[{"car":{"plate":"9TRV551","model":"Toyota RAV4","body":"suv"},"cover":"liability","driver":"Maria Alvarez"},{"car":{"plate":"4PRT918","model":"Ford Ranger","body":"pickup"},"cover":"liability","driver":"Daniel Alvarez"}],"drivers":[{"name":"Maria Alvarez","age":"adult"},{"name":"Daniel Alvarez","age":"adult"},{"name":"Leo Alvarez","age":"young"}],"address":{"street":"220 Harbor Street","area":"city"}},"old_price":102419,"new_price":75009}],"charges":[{"day":0,"was":64000,"now":64000},{"amendment":1,"day":67,"was":58783,"now":58783},{"amendment":4,"day":131,"was":8975,"now":0},{"amendment":2,"day":195,"was":35956,"now":30740},{"amendment":5,"day":212,"now":-14252},{"amendment":3,"day":235,"was":21498,"now":15173}],"old_total":189212,"new_total":154444,"undone":{"amendment":4,"day":131,"rank":4,"changes":[{"replace_vehicle":[{"plate":"7KLM204","model":"Honda Civic","body":"sedan"},{"car":{"plate":"9TRV551","model":"Toyota RAV4","body":"suv"},"cover":"liability","driver":"Maria Alvarez"}]}]}},{"amendment":6,"day":243,"reason":"","changes":[{"replace_vehicle":[{"plate":"4PRT918","model":"Ford Ranger","body":"pickup"},{"car":{"plate":"5KIA300","model":"Kia Niro","body":"suv"},"cover":"liability","driver":"Daniel Alvarez"}]}],"later":[],"stretches":[{"from":0,"until":67,"was":{"vehicles":[{"car":{"plate":"7KLM204","model":"Honda Civic","body":"sedan"},"cover":"liability","driver":"Maria Alvarez"}],"drivers":[{"name":"Maria Alvarez","age":"adult"}],"address":{"street":"14 Alder Lane","area":"suburb"}},"now":{"vehicles":[{"car":{"plate":"7KLM204","model":"Honda Civic","body":"sedan"},"cover":"liability","driver":"Maria Alvarez"}],"drivers":[{"name":"Maria Alvarez","age":"adult"}],"address":{"street":"14 Alder Lane","area":"suburb"}},"old_price":11747,"new_price":11747},{"from":67,"until":195,"was":{"vehicles":[{"car":{"plate":"7KLM204","model":"Honda Civic","body":"sedan"},"cover":"liability","driver":"Maria Alvarez"},{"car":{"plate":"4PRT918","model":"Ford Ranger","body":"pickup"},"cover":"liability","driver":"Daniel Alvarez"}],"drivers":[{"name":"Maria Alvarez","age":"adult"},{"name":"Daniel Alvarez","age":"adult"}],"address":{"street":"14 Alder Lane","area":"suburb"}},"now":{"vehicles":[{"car":{"plate":"7KLM204","model":"Honda Civic","body":"sedan"},"cover":"liability","driver":"Maria Alvarez"},{"car":{"plate":"4PRT918","model":"Ford Ranger","body":"pickup"},"cover":"liability","driver":"Daniel Alvarez"}],"drivers":[{"name":"Maria Alvarez","age":"adult"},{"name":"Daniel Alvarez","age":"adult"}],"address":{"street":"14 Alder Lane","area":"suburb"}},"old_price":47693,"new_price":47693},{"from":195,"until":212,"was":{"vehicles":[{"car":{"plate":"7KLM204","model":"Honda Civic","body":"sedan"},"cover":"full","driver":"Maria Alvarez"},{"car":{"plate":"4PRT918","model":"Ford Ranger","body":"pickup"},"cover":"liability","driver":"Daniel Alvarez"}],"drivers":[{"name":"Maria Alvarez","age":"adult"},{"name":"Daniel Alvarez","age":"adult"},{"name":"Leo Alvarez","age":"young"}],"address":{"street":"14 Alder Lane","area":"suburb"}},"now":{"vehicles":[{"car":{"plate":"7KLM204","model":"Honda Civic","body":"sedan"},"cover":"full","driver":"Maria Alvarez"},{"car":{"plate":"4PRT918","model":"Ford Ranger","body":"pickup"},"cover":"liability","driver":"Daniel Alvarez"}],"drivers":[{"name":"Maria Alvarez","age":"adult"},{"name":"Daniel Alvarez","age":"adult"},{"name":"Leo Alvarez","age":"young"}],"address":{"street":"14 Alder Lane","area":"suburb"}},"old_price":9409,"new_price":9409},{"from":212,"until":235,"was":{"vehicles":[{"car":{"plate":"9TRV551","model":"Toyota RAV4","body":"suv"},"cover":"liability","driver":"Maria Alvarez"},{"car":{"plate":"4PRT918","model":"Ford Ranger","body":"pickup"},"cover":"liability","driver":"Daniel Alvarez"}],"drivers":[{"name":"Maria Alvarez","age":"adult"},{"name":"Daniel Alvarez","age":"adult"},{"name":"Leo Alvarez","age":"young"}],"address":{"street":"14 Alder Lane","area":"suburb"}},"now":{"vehicles":[{"car":{"plate":"9TRV551","model":"Toyota RAV4","body":"suv"},"cover":"liability","driver":"Maria Alvarez"},{"car":{"plate":"4PRT918","model":"Ford Ranger","body":"pickup"},"cover":"liability","driver":"Daniel Alvarez"}],"drivers":[{"name":"Maria Alvarez","age":"adult"},{"name":"Daniel Alvarez","age":"adult"},{"name":"Leo Alvarez","age":"young"}],"address":{"street":"14 Alder Lane","area":"suburb"}},"old_price":10586,"new_price":10586},{"from":235,"until":243,"was":{"vehicles":[{"car":{"plate":"9TRV551","model":"Toyota RAV4","body":"suv"},"cover":"liability","driver":"Maria Alvarez"},{"car":{"plate":"4PRT918","model":"Ford Ranger","body":"pickup"},"cover":"liability","driver":"Daniel Alvarez"}],"drivers":[{"name":"Maria Alvarez","age":"adult"},{"name":"Daniel Alvarez","age":"adult"},{"name":"Leo Alvarez","age":"young"}],"address":{"street":"220 Harbor Street","area":"city"}},"now":{"vehicles":[{"car":{"plate":"9TRV551","model":"Toyota RAV4","body":"suv"},"cover":"liability","driver":"Maria Alvarez"},{"car":{"plate":"4PRT918","model":"Ford Ranger","body":"pickup"},"cover":"liability","driver":"Daniel Alvarez"}],"drivers":[{"name":"Maria Alvarez","age":"adult"},{"name":"Daniel Alvarez","age":"adult"},{"name":"Leo Alvarez","age":"young"}],"address":{"street":"220 Harbor Street","area":"city"}},"old_price":4616,"new_price":4616},{"from":243,"until":365,"was":{"vehicles":[{"car":{"plate":"9TRV551","model":"Toyota RAV4","body":"suv"},"cover":"liability","driver":"Maria Alvarez"},{"car":{"plate":"4PRT918","model":"Ford Ranger","body":"pickup"},"cover":"liability","driver":"Daniel Alvarez"}],"drivers":[{"name":"Maria Alvarez","age":"adult"},{"name":"Daniel Alvarez","age":"adult"},{"name":"Leo Alvarez","age":"young"}],"address":{"street":"220 Harbor Street","area":"city"}},"now":{"vehicles":[{"car":{"plate":"9TRV551","model":"Toyota RAV4","body":"suv"},"cover":"liability","driver":"Maria Alvarez"},{"car":{"plate":"5KIA300","model":"Kia Niro","body":"suv"},"cover":"liability","driver":"Daniel Alvarez"}],"drivers":[{"name":"Maria Alvarez","age":"adult"},{"name":"Daniel Alvarez","age":"adult"},{"name":"Leo Alvarez","age":"young"}],"address":{"street":"220 Harbor Street","area":"city"}},"old_price":70393,"new_price":73000}],"charges":[{"day":0,"was":64000,"now":64000},{"amendment":1,"day":67,"was":58783,"now":58783},{"amendment":2,"day":195,"was":30740,"now":30740},{"amendment":5,"day":212,"was":-14252,"now":-14252},{"amendment":3,"day":235,"was":15173,"now":15173},{"amendment":6,"day":243,"now":2607}],"old_total":154444,"new_total":157051},{"amendment":7,"day":131,"reason":"","changes":[{"set_cover":[{"plate":"4PRT918","model":"Ford Ranger","body":"pickup"},"liability","full"]}],"later":[{"entry":{"amendment":2,"day":195,"written":{"add_driver":{"name":"Leo Alvarez","age":"young"}}},"is_absorbed":false},{"entry":{"amendment":2,"day":195,"written":{"set_cover":[{"plate":"7KLM204","model":"Honda Civic","body":"sedan"},"liability","full"]}},"is_absorbed":false},{"entry":{"amendment":5,"day":212,"written":{"replace_vehicle":[{"plate":"7KLM204","model":"Honda Civic","body":"sedan"},{"car":{"plate":"9TRV551","model":"Toyota RAV4","body":"suv"},"cover":"liability","driver":"Maria Alvarez"}]}},"is_absorbed":false},{"entry":{"amendment":3,"day":235,"written":{"move":[{"street":"14 Alder Lane","area":"suburb"},{"street":"220 Harbor Street","area":"city"}]}},"is_absorbed":false},{"entry":{"amendment":6,"day":243,"written":{"replace_vehicle":[{"plate":"4PRT918","model":"Ford Ranger","body":"pickup"},{"car":{"plate":"5KIA300","model":"Kia Niro","body":"suv"},"cover":"liability","driver":"Daniel Alvarez"}]}},"conflict":{"change":{"replace_vehicle":[{"plate":"4PRT918","model":"Ford Ranger","body":"pickup"},{"car":{"plate":"5KIA300","model":"Kia Niro","body":"suv"},"cover":"liability","driver":"Daniel Alvarez"}]},"problem":{"lapse":{"outgoing":{"plate":"4PRT918","model":"Ford Ranger","body":"pickup"},"incoming":{"car":{"plate":"5KIA300","model":"Kia Niro","body":"suv"},"cover":"liability","driver":"Daniel Alvarez"},"cover":"full"}},"choices":[{"rewrite":{"replace_vehicle":[{"plate":"4PRT918","model":"Ford Ranger","body":"pickup"},{"car":{"plate":"5KIA300","model":"Kia Niro","body":"suv"},"cover":"full","driver":"Daniel Alvarez"}]}},"confirm","withdraw"],"decision":{"rewrite":{"replace_vehicle":[{"plate":"4PRT918","model":"Ford Ranger","body":"pickup"},{"car":{"plate":"5KIA300","model":"Kia Niro","body":"suv"},"cover":"full","driver":"Daniel Alvarez"}]}}},"is_absorbed":false}],"stretches":[{"from":0,"until":67,"was":{"vehicles":[{"car":{"plate":"7KLM204","model":"Honda Civic","body":"sedan"},"cover":"liability","driver":"Maria Alvarez"}],"drivers":[{"name":"Maria Alvarez","age":"adult"}],"address":{"street":"14 Alder Lane","area":"suburb"}},"now":{"vehicles":[{"car":{"plate":"7KLM204","model":"Honda Civic","body":"sedan"},"cover":"liability","driver":"Maria Alvarez"}],"drivers":[{"name":"Maria Alvarez","age":"adult"}],"address":{"street":"14 Alder Lane","area":"suburb"}},"old_price":11747,"new_price":11747},{"from":67,"until":131,"was":{"vehicles":[{"car":{"plate":"7KLM204","model":"Honda Civic","body":"sedan"},"cover":"liability","driver":"Maria Alvarez"},{"car":{"plate":"4PRT918","model":"Ford Ranger","body":"pickup"},"cover":"liability","driver":"Daniel Alvarez"}],"drivers":[{"name":"Maria Alvarez","age":"adult"},{"name":"Daniel Alvarez","age":"adult"}],"address":{"street":"14 Alder Lane","area":"suburb"}},"now":{"vehicles":[{"car":{"plate":"7KLM204","model":"Honda Civic","body":"sedan"},"cover":"liability","driver":"Maria Alvarez"},{"car":{"plate":"4PRT918","model":"Ford Ranger","body":"pickup"},"cover":"liability","driver":"Daniel Alvarez"}],"drivers":[{"name":"Maria Alvarez","age":"adult"},{"name":"Daniel Alvarez","age":"adult"}],"address":{"street":"14 Alder Lane","area":"suburb"}},"old_price":23846,"new_price":23846},{"from":131,"until":195,"was":{"vehicles":[{"car":{"plate":"7KLM204","model":"Honda Civic","body":"sedan"},"cover":"liability","driver":"Maria Alvarez"},{"car":{"plate":"4PRT918","model":"Ford Ranger","body":"pickup"},"cover":"liability","driver":"Daniel Alvarez"}],"drivers":[{"name":"Maria Alvarez","age":"adult"},{"name":"Daniel Alvarez","age":"adult"}],"address":{"street":"14 Alder Lane","area":"suburb"}},"now":{"vehicles":[{"car":{"plate":"7KLM204","model":"Honda Civic","body":"sedan"},"cover":"liability","driver":"Maria Alvarez"},{"car":{"plate":"4PRT918","model":"Ford Ranger","body":"pickup"},"cover":"full","driver":"Daniel Alvarez"}],"drivers":[{"name":"Maria Alvarez","age":"adult"},{"name":"Daniel Alvarez","age":"adult"}],"address":{"street":"14 Alder Lane","area":"suburb"}},"old_price":23847,"new_price":33385},{"from":195,"until":212,"was":{"vehicles":[{"car":{"plate":"7KLM204","model":"Honda Civic","body":"sedan"},"cover":"full","driver":"Maria Alvarez"},{"car":{"plate":"4PRT918","model":"Ford Ranger","body":"pickup"},"cover":"liability","driver":"Daniel Alvarez"}],"drivers":[{"name":"Maria Alvarez","age":"adult"},{"name":"Daniel Alvarez","age":"adult"},{"name":"Leo Alvarez","age":"young"}],"address":{"street":"14 Alder Lane","area":"suburb"}},"now":{"vehicles":[{"car":{"plate":"7KLM204","model":"Honda Civic","body":"sedan"},"cover":"full","driver":"Maria Alvarez"},{"car":{"plate":"4PRT918","model":"Ford Ranger","body":"pickup"},"cover":"full","driver":"Daniel Alvarez"}],"drivers":[{"name":"Maria Alvarez","age":"adult"},{"name":"Daniel Alvarez","age":"adult"},{"name":"Leo Alvarez","age":"young"}],"address":{"street":"14 Alder Lane","area":"suburb"}},"old_price":9409,"new_price":11942},{"from":212,"until":235,"was":{"vehicles":[{"car":{"plate":"9TRV551","model":"Toyota RAV4","body":"suv"},"cover":"liability","driver":"Maria Alvarez"},{"car":{"plate":"4PRT918","model":"Ford Ranger","body":"pickup"},"cover":"liability","driver":"Daniel Alvarez"}],"drivers":[{"name":"Maria Alvarez","age":"adult"},{"name":"Daniel Alvarez","age":"adult"},{"name":"Leo Alvarez","age":"young"}],"address":{"street":"14 Alder Lane","area":"suburb"}},"now":{"vehicles":[{"car":{"plate":"9TRV551","model":"Toyota RAV4","body":"suv"},"cover":"liability","driver":"Maria Alvarez"},{"car":{"plate":"4PRT918","model":"Ford Ranger","body":"pickup"},"cover":"full","driver":"Daniel Alvarez"}],"drivers":[{"name":"Maria Alvarez","age":"adult"},{"name":"Daniel Alvarez","age":"adult"},{"name":"Leo Alvarez","age":"young"}],"address":{"street":"14 Alder Lane","area":"suburb"}},"old_price":10586,"new_price":14015},{"from":235,"until":243,"was":{"vehicles":[{"car":{"plate":"9TRV551","model":"Toyota RAV4","body":"suv"},"cover":"liability","driver":"Maria Alvarez"},{"car":{"plate":"4PRT918","model":"Ford Ranger","body":"pickup"},"cover":"liability","driver":"Daniel Alvarez"}],"drivers":[{"name":"Maria Alvarez","age":"adult"},{"name":"Daniel Alvarez","age":"adult"},{"name":"Leo Alvarez","age":"young"}],"address":{"street":"220 Harbor Street","area":"city"}},"now":{"vehicles":[{"car":{"plate":"9TRV551","model":"Toyota RAV4","body":"suv"},"cover":"liability","driver":"Maria Alvarez"},{"car":{"plate":"4PRT918","model":"Ford Ranger","body":"pickup"},"cover":"full","driver":"Daniel Alvarez"}],"drivers":[{"name":"Maria Alvarez","age":"adult"},{"name":"Daniel Alvarez","age":"adult"},{"name":"Leo Alvarez","age":"young"}],"address":{"street":"220 Harbor Street","area":"city"}},"old_price":4616,"new_price":6166},{"from":243,"until":365,"was":{"vehicles":[{"car":{"plate":"9TRV551","model":"Toyota RAV4","body":"suv"},"cover":"liability","driver":"Maria Alvarez"},{"car":{"plate":"5KIA300","model":"Kia Niro","body":"suv"},"cover":"liability","driver":"Daniel Alvarez"}],"drivers":[{"name":"Maria Alvarez","age":"adult"},{"name":"Daniel Alvarez","age":"adult"},{"name":"Leo Alvarez","age":"young"}],"address":{"street":"220 Harbor Street","area":"city"}},"now":{"vehicles":[{"car":{"plate":"9TRV551","model":"Toyota RAV4","body":"suv"},"cover":"liability","driver":"Maria Alvarez"},{"car":{"plate":"5KIA300","model":"Kia Niro","body":"suv"},"cover":"full","driver":"Daniel Alvarez"}],"drivers":[{"name":"Maria Alvarez","age":"adult"},{"name":"Daniel Alvarez","age":"adult"},{"name":"Leo Alvarez","age":"young"}],"address":{"street":"220 Harbor Street","area":"city"}},"old_price":73000,"new_price":98724}],"charges":[{"day":0,"was":64000,"now":64000},{"amendment":1,"day":67,"was":58783,"now":58783},{"amendment":7,"day":131,"now":34875},{"amendment":2,"day":195,"was":30740,"now":30740},{"amendment":5,"day":212,"was":-14252,"now":-14252},{"amendment":3,"day":235,"was":15173,"now":20986},{"amendment":6,"day":243,"was":2607,"now":4693}],"old_total":157051,"new_total":199825}]},"draft":{"effective":"2026-04-20","reason":"","changes":[{"set_cover":[{"plate":"4PRT918","model":"Ford Ranger","body":"pickup"},"liability","full"]}],"rulings":[[7,{"decision":{"restore":{"notice":7,"change":{"replace_vehicle":[{"plate":"4PRT918","model":"Ford Ranger","body":"pickup"},{"car":{"plate":"5KIA300","model":"Kia Niro","body":"suv"},"cover":"liability","driver":"Daniel Alvarez"}]},"is_whole":false}},"choices":[{"restore":{"notice":7,"change":{"replace_vehicle":[{"plate":"4PRT918","model":"Ford Ranger","body":"pickup"},{"car":{"plate":"5KIA300","model":"Kia Niro","body":"suv"},"cover":"liability","driver":"Daniel Alvarez"}]},"is_whole":false}},"leave"]}]],"undoes":7}}]}
