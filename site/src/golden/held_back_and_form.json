{"folders":[{"policy":{"stet_version":2,"number":"AU-1041","holder":"Maria Alvarez","start":"2026-01-01","history":{"length":365,"opening":{"vehicles":[{"car":{"plate":"7KLM204","model":"Honda Civic","body":"sedan"},"cover":"liability","driver":"Maria Alvarez"}],"drivers":[{"name":"Maria Alvarez","age":"adult"}],"address":{"street":"14 Alder Lane","area":"suburb"}},"entries":[{"amendment":1,"day":67,"written":{"add_driver":{"name":"Daniel Alvarez","age":"adult"}}},{"amendment":1,"day":67,"written":{"add_vehicle":{"car":{"plate":"4PRT918","model":"Ford Ranger","body":"pickup"},"cover":"liability","driver":"Daniel Alvarez"}}},{"amendment":5,"day":151,"written":{"remove_vehicle":{"plate":"4PRT918","model":"Ford Ranger","body":"pickup"}}},{"amendment":6,"day":165,"written":{"remove_driver":["Daniel Alvarez",null]}},{"amendment":2,"day":195,"written":{"add_driver":{"name":"Leo Alvarez","age":"young"}}},{"amendment":2,"day":195,"written":{"set_cover":[{"plate":"7KLM204","model":"Honda Civic","body":"sedan"},"liability","full"]}},{"amendment":3,"day":235,"written":{"move":[{"street":"14 Alder Lane","area":"suburb"},{"street":"220 Harbor Street","area":"city"}]}},{"amendment":4,"day":243,"written":{"remove_vehicle":{"plate":"7KLM204","model":"Honda Civic","body":"sedan"}},"decision":"withdraw"},{"amendment":4,"day":243,"written":{"add_vehicle":{"car":{"plate":"5KIA300","model":"Kia Niro","body":"suv"},"cover":"liability","driver":"Daniel Alvarez"}},"decision":"withdraw"}]},"notices":[{"amendment":1,"day":67,"reported":"2026-03-09","reason":"Daniel and his pickup join the policy","changes":[{"add_driver":{"name":"Daniel Alvarez","age":"adult"}},{"add_vehicle":{"car":{"plate":"4PRT918","model":"Ford Ranger","body":"pickup"},"cover":"liability","driver":"Daniel Alvarez"}}],"later":[],"stretches":[{"from":0,"until":67,"was":{"vehicles":[{"car":{"plate":"7KLM204","model":"Honda Civic","body":"sedan"},"cover":"liability","driver":"Maria Alvarez"}],"drivers":[{"name":"Maria Alvarez","age":"adult"}],"address":{"street":"14 Alder Lane","area":"suburb"}},"now":{"vehicles":[{"car":{"plate":"7KLM204","model":"Honda Civic","body":"sedan"},"cover":"liability","driver":"Maria Alvarez"}],"drivers":[{"name":"Maria Alvarez","age":"adult"}],"address":{"street":"14 Alder Lane","area":"suburb"}},"old_price":11747,"new_price":11747},{"from":67,"until":365,"was":{"vehicles":[{"car":{"plate":"7KLM204","model":"Honda Civic","body":"sedan"},"cover":"liability","driver":"Maria Alvarez"}],"drivers":[{"name":"Maria Alvarez","age":"adult"}],"address":{"street":"14 Alder Lane","area":"suburb"}},"now":{"vehicles":[{"car":{"plate":"7KLM204","model":"Honda Civic","body":"sedan"},"cover":"liability","driver":"Maria Alvarez"},{"car":{"plate":"4PRT918","model":"Ford Ranger","body":"pickup"},"cover":"liability","driver":"Daniel Alvarez"}],"drivers":[{"name":"Maria Alvarez","age":"adult"},{"name":"Daniel Alvarez","age":"adult"}],"address":{"street":"14 Alder Lane","area":"suburb"}},"old_price":52253,"new_price":111036}],"charges":[{"day":0,"was":64000,"now":64000},{"amendment":1,"day":67,"now":58783}],"old_total":64000,"new_total":122783},{"amendment":2,"day":195,"reported":"2026-07-15","reason":"Leo has passed his driving test","changes":[{"add_driver":{"name":"Leo Alvarez","age":"young"}},{"set_cover":[{"plate":"7KLM204","model":"Honda Civic","body":"sedan"},"liability","full"]}],"later":[],"stretches":[{"from":0,"until":67,"was":{"vehicles":[{"car":{"plate":"7KLM204","model":"Honda Civic","body":"sedan"},"cover":"liability","driver":"Maria Alvarez"}],"drivers":[{"name":"Maria Alvarez","age":"adult"}],"address":{"street":"14 Alder Lane","area":"suburb"}},"now":{"vehicles":[{"car":{"plate":"7KLM204","model":"Honda Civic","body":"sedan"},"cover":"liability","driver":"Maria Alvarez"}],"drivers":[{"name":"Maria Alvarez","age":"adult"}],"address":{"street":"14 Alder Lane","area":"suburb"}},"old_price":11747,"new_price":11747},{"from":67,"until":195,"was":{"vehicles":[{"car":{"plate":"7KLM204","model":"Honda Civic","body":"sedan"},"cover":"liability","driver":"Maria Alvarez"},{"car":{"plate":"4PRT918","model":"Ford Ranger","body":"pickup"},"cover":"liability","driver":"Daniel Alvarez"}],"drivers":[{"name":"Maria Alvarez","age":"adult"},{"name":"Daniel Alvarez","age":"adult"}],"address":{"street":"14 Alder Lane","area":"suburb"}},"now":{"vehicles":[{"car":{"plate":"7KLM204","model":"Honda Civic","body":"sedan"},"cover":"liability","driver":"Maria Alvarez"},{"car":{"plate":"4PRT918","model":"Ford Ranger","body":"pickup"},"cover":"liability","driver":"Daniel Alvarez"}],"drivers":[{"name":"Maria Alvarez","age":"adult"},{"name":"Daniel Alvarez","age":"adult"}],"address":{"street":"14 Alder Lane","area":"suburb"}},"old_price":47693,"new_price":47693},{"from":195,"until":365,"was":{"vehicles":[{"car":{"plate":"7KLM204","model":"Honda Civic","body":"sedan"},"cover":"liability","driver":"Maria Alvarez"},{"car":{"plate":"4PRT918","model":"Ford Ranger","body":"pickup"},"cover":"liability","driver":"Daniel Alvarez"}],"drivers":[{"name":"Maria Alvarez","age":"adult"},{"name":"Daniel Alvarez","age":"adult"}],"address":{"street":"14 Alder Lane","area":"suburb"}},"now":{"vehicles":[{"car":{"plate":"7KLM204","model":"Honda Civic","body":"sedan"},"cover":"full","driver":"Maria Alvarez"},{"car":{"plate":"4PRT918","model":"Ford Ranger","body":"pickup"},"cover":"liability","driver":"Daniel Alvarez"}],"drivers":[{"name":"Maria Alvarez","age":"adult"},{"name":"Daniel Alvarez","age":"adult"},{"name":"Leo Alvarez","age":"young"}],"address":{"street":"14 Alder Lane","area":"suburb"}},"old_price":63343,"new_price":94083}],"charges":[{"day":0,"was":64000,"now":64000},{"amendment":1,"day":67,"was":58783,"now":58783},{"amendment":2,"day":195,"now":30740}],"old_total":122783,"new_total":153523},{"amendment":3,"day":235,"reported":"2026-08-24","reason":"The family has moved into town","changes":[{"move":[{"street":"14 Alder Lane","area":"suburb"},{"street":"220 Harbor Street","area":"city"}]}],"later":[],"stretches":[{"from":0,"until":67,"was":{"vehicles":[{"car":{"plate":"7KLM204","model":"Honda Civic","body":"sedan"},"cover":"liability","driver":"Maria Alvarez"}],"drivers":[{"name":"Maria Alvarez","age":"adult"}],"address":{"street":"14 Alder Lane","area":"suburb"}},"now":{"vehicles":[{"car":{"plate":"7KLM204","model":"Honda Civic","body":"sedan"},"cover":"liability","driver":"Maria Alvarez"}],"drivers":[{"name":"Maria Alvarez","age":"adult"}],"address":{"street":"14 Alder Lane","area":"suburb"}},"old_price":11747,"new_price":11747},{"from":67,"until":195,"was":{"vehicles":[{"car":{"plate":"7KLM204","model":"Honda Civic","body":"sedan"},"cover":"liability","driver":"Maria Alvarez"},{"car":{"plate":"4PRT918","model":"Ford Ranger","body":"pickup"},"cover":"liability","driver":"Daniel Alvarez"}],"drivers":[{"name":"Maria Alvarez","age":"adult"},{"name":"Daniel Alvarez","age":"adult"}],"address":{"street":"14 Alder Lane","area":"suburb"}},"now":{"vehicles":[{"car":{"plate":"7KLM204","model":"Honda Civic","body":"sedan"},"cover":"liability","driver":"Maria Alvarez"},{"car":{"plate":"4PRT918","model":"Ford Ranger","body":"pickup"},"cover":"liability","driver":"Daniel Alvarez"}],"drivers":[{"name":"Maria Alvarez","age":"adult"},{"name":"Daniel Alvarez","age":"adult"}],"address":{"street":"14 Alder Lane","area":"suburb"}},"old_price":47693,"new_price":47693},{"from":195,"until":235,"was":{"vehicles":[{"car":{"plate":"7KLM204","model":"Honda Civic","body":"sedan"},"cover":"full","driver":"Maria Alvarez"},{"car":{"plate":"4PRT918","model":"Ford Ranger","body":"pickup"},"cover":"liability","driver":"Daniel Alvarez"}],"drivers":[{"name":"Maria Alvarez","age":"adult"},{"name":"Daniel Alvarez","age":"adult"},{"name":"Leo Alvarez","age":"young"}],"address":{"street":"14 Alder Lane","area":"suburb"}},"now":{"vehicles":[{"car":{"plate":"7KLM204","model":"Honda Civic","body":"sedan"},"cover":"full","driver":"Maria Alvarez"},{"car":{"plate":"4PRT918","model":"Ford Ranger","body":"pickup"},"cover":"liability","driver":"Daniel Alvarez"}],"drivers":[{"name":"Maria Alvarez","age":"adult"},{"name":"Daniel Alvarez","age":"adult"},{"name":"Leo Alvarez","age":"young"}],"address":{"street":"14 Alder Lane","area":"suburb"}},"old_price":22137,"new_price":22137},{"from":235,"until":365,"was":{"vehicles":[{"car":{"plate":"7KLM204","model":"Honda Civic","body":"sedan"},"cover":"full","driver":"Maria Alvarez"},{"car":{"plate":"4PRT918","model":"Ford Ranger","body":"pickup"},"cover":"liability","driver":"Daniel Alvarez"}],"drivers":[{"name":"Maria Alvarez","age":"adult"},{"name":"Daniel Alvarez","age":"adult"},{"name":"Leo Alvarez","age":"young"}],"address":{"street":"14 Alder Lane","area":"suburb"}},"now":{"vehicles":[{"car":{"plate":"7KLM204","model":"Honda Civic","body":"sedan"},"cover":"full","driver":"Maria Alvarez"},{"car":{"plate":"4PRT918","model":"Ford Ranger","body":"pickup"},"cover":"liability","driver":"Daniel Alvarez"}],"drivers":[{"name":"Maria Alvarez","age":"adult"},{"name":"Daniel Alvarez","age":"adult"},{"name":"Leo Alvarez","age":"young"}],"address":{"street":"220 Harbor Street","area":"city"}},"old_price":71946,"new_price":90751}],"charges":[{"day":0,"was":64000,"now":64000},{"amendment":1,"day":67,"was":58783,"now":58783},{"amendment":2,"day":195,"was":30740,"now":30740},{"amendment":3,"day":235,"now":18805}],"old_total":153523,"new_total":172328},{"amendment":4,"day":243,"reason":"","changes":[{"remove_vehicle":{"plate":"7KLM204","model":"Honda Civic","body":"sedan"}},{"add_vehicle":{"car":{"plate":"5KIA300","model":"Kia Niro","body":"suv"},"cover":"liability","driver":"Daniel Alvarez"}}],"later":[],"stretches":[{"from":0,"until":67,"was":{"vehicles":[{"car":{"plate":"7KLM204","model":"Honda Civic","body":"sedan"},"cover":"liability","driver":"Maria Alvarez"}],"drivers":[{"name":"Maria Alvarez","age":"adult"}],"address":{"street":"14 Alder Lane","area":"suburb"}},"now":{"vehicles":[{"car":{"plate":"7KLM204","model":"Honda Civic","body":"sedan"},"cover":"liability","driver":"Maria Alvarez"}],"drivers":[{"name":"Maria Alvarez","age":"adult"}],"address":{"street":"14 Alder Lane","area":"suburb"}},"old_price":11747,"new_price":11747},{"from":67,"until":195,"was":{"vehicles":[{"car":{"plate":"7KLM204","model":"Honda Civic","body":"sedan"},"cover":"liability","driver":"Maria Alvarez"},{"car":{"plate":"4PRT918","model":"Ford Ranger","body":"pickup"},"cover":"liability","driver":"Daniel Alvarez"}],"drivers":[{"name":"Maria Alvarez","age":"adult"},{"name":"Daniel Alvarez","age":"adult"}],"address":{"street":"14 Alder Lane","area":"suburb"}},"now":{"vehicles":[{"car":{"plate":"7KLM204","model":"Honda Civic","body":"sedan"},"cover":"liability","driver":"Maria Alvarez"},{"car":{"plate":"4PRT918","model":"Ford Ranger","body":"pickup"},"cover":"liability","driver":"Daniel Alvarez"}],"drivers":[{"name":"Maria Alvarez","age":"adult"},{"name":"Daniel Alvarez","age":"adult"}],"address":{"street":"14 Alder Lane","area":"suburb"}},"old_price":47693,"new_price":47693},{"from":195,"until":235,"was":{"vehicles":[{"car":{"plate":"7KLM204","model":"Honda Civic","body":"sedan"},"cover":"full","driver":"Maria Alvarez"},{"car":{"plate":"4PRT918","model":"Ford Ranger","body":"pickup"},"cover":"liability","driver":"Daniel Alvarez"}],"drivers":[{"name":"Maria Alvarez","age":"adult"},{"name":"Daniel Alvarez","age":"adult"},{"name":"Leo Alvarez","age":"young"}],"address":{"street":"14 Alder Lane","area":"suburb"}},"now":{"vehicles":[{"car":{"plate":"7KLM204","model":"Honda Civic","body":"sedan"},"cover":"full","driver":"Maria Alvarez"},{"car":{"plate":"4PRT918","model":"Ford Ranger","body":"pickup"},"cover":"liability","driver":"Daniel Alvarez"}],"drivers":[{"name":"Maria Alvarez","age":"adult"},{"name":"Daniel Alvarez","age":"adult"},{"name":"Leo Alvarez","age":"young"}],"address":{"street":"14 Alder Lane","area":"suburb"}},"old_price":22137,"new_price":22137},{"from":235,"until":243,"was":{"vehicles":[{"car":{"plate":"7KLM204","model":"Honda Civic","body":"sedan"},"cover":"full","driver":"Maria Alvarez"},{"car":{"plate":"4PRT918","model":"Ford Ranger","body":"pickup"},"cover":"liability","driver":"Daniel Alvarez"}],"drivers":[{"name":"Maria Alvarez","age":"adult"},{"name":"Daniel Alvarez","age":"adult"},{"name":"Leo Alvarez","age":"young"}],"address":{"street":"220 Harbor Street","area":"city"}},"now":{"vehicles":[{"car":{"plate":"7KLM204","model":"Honda Civic","body":"sedan"},"cover":"full","driver":"Maria Alvarez"},{"car":{"plate":"4PRT918","model":"Ford Ranger","body":"pickup"},"cover":"liability","driver":"Daniel Alvarez"}],"drivers":[{"name":"Maria Alvarez","age":"adult"},{"name":"Daniel Alvarez","age":"adult"},{"name":"Leo Alvarez","age":"young"}],"address":{"street":"220 Harbor Street","area":"city"}},"old_price":5584,"new_price":5584},{"from":243,"until":365,"was":{"vehicles":[{"car":{"plate":"7KLM204","model":"Honda Civic","body":"sedan"},"cover":"full","driver":"Maria Alvarez"},{"car":{"plate":"4PRT918","model":"Ford Ranger","body":"pickup"},"cover":"liability","driver":"Daniel Alvarez"}],"drivers":[{"name":"Maria Alvarez","age":"adult"},{"name":"Daniel Alvarez","age":"adult"},{"name":"Leo Alvarez","age":"young"}],"address":{"street":"220 Harbor Street","area":"city"}},"now":{"vehicles":[{"car":{"plate":"4PRT918","model":"Ford Ranger","body":"pickup"},"cover":"liability","driver":"Daniel Alvarez"},{"car":{"plate":"5KIA300","model":"Kia Niro","body":"suv"},"cover":"liability","driver":"Daniel Alvarez"}],"drivers":[{"name":"Maria Alvarez","age":"adult"},{"name":"Daniel Alvarez","age":"adult"},{"name":"Leo Alvarez","age":"young"}],"address":{"street":"220 Harbor Street","area":"city"}},"old_price":85167,"new_price":70393}],"charges":[{"day":0,"was":64000,"now":64000},{"amendment":1,"day":67,"was":58783,"now":58783},{"amendment":2,"day":195,"was":30740,"now":30740},{"amendment":3,"day":235,"was":18805,"now":18805},{"amendment":4,"day":243,"now":-14774}],"old_total":172328,"new_total":157554},{"amendment":5,"day":151,"reason":"","changes":[{"remove_vehicle":{"plate":"4PRT918","model":"Ford Ranger","body":"pickup"}}],"later":[{"entry":{"amendment":2,"day":195,"written":{"add_driver":{"name":"Leo Alvarez","age":"young"}}},"outlook":{}},{"entry":{"amendment":2,"day":195,"written":{"set_cover":[{"plate":"7KLM204","model":"Honda Civic","body":"sedan"},"liability","full"]}},"outlook":{}},{"entry":{"amendment":3,"day":235,"written":{"move":[{"street":"14 Alder Lane","area":"suburb"},{"street":"220 Harbor Street","area":"city"}]}},"outlook":{}},{"entry":{"amendment":4,"day":243,"written":{"remove_vehicle":{"plate":"7KLM204","model":"Honda Civic","body":"sedan"}}},"outlook":{"is_followed":true}},{"entry":{"amendment":4,"day":243,"written":{"add_vehicle":{"car":{"plate":"5KIA300","model":"Kia Niro","body":"suv"},"cover":"liability","driver":"Daniel Alvarez"}}},"outlook":{}}],"stretches":[{"from":0,"until":67,"was":{"vehicles":[{"car":{"plate":"7KLM204","model":"Honda Civic","body":"sedan"},"cover":"liability","driver":"Maria Alvarez"}],"drivers":[{"name":"Maria Alvarez","age":"adult"}],"address":{"street":"14 Alder Lane","area":"suburb"}},"now":{"vehicles":[{"car":{"plate":"7KLM204","model":"Honda Civic","body":"sedan"},"cover":"liability","driver":"Maria Alvarez"}],"drivers":[{"name":"Maria Alvarez","age":"adult"}],"address":{"street":"14 Alder Lane","area":"suburb"}},"old_price":11747,"new_price":11747},{"from":67,"until":151,"was":{"vehicles":[{"car":{"plate":"7KLM204","model":"Honda Civic","body":"sedan"},"cover":"liability","driver":"Maria Alvarez"},{"car":{"plate":"4PRT918","model":"Ford Ranger","body":"pickup"},"cover":"liability","driver":"Daniel Alvarez"}],"drivers":[{"name":"Maria Alvarez","age":"adult"},{"name":"Daniel Alvarez","age":"adult"}],"address":{"street":"14 Alder Lane","area":"suburb"}},"now":{"vehicles":[{"car":{"plate":"7KLM204","model":"Honda Civic","body":"sedan"},"cover":"liability","driver":"Maria Alvarez"},{"car":{"plate":"4PRT918","model":"Ford Ranger","body":"pickup"},"cover":"liability","driver":"Daniel Alvarez"}],"drivers":[{"name":"Maria Alvarez","age":"adult"},{"name":"Daniel Alvarez","age":"adult"}],"address":{"street":"14 Alder Lane","area":"suburb"}},"old_price":31299,"new_price":31299},{"from":151,"until":195,"was":{"vehicles":[{"car":{"plate":"7KLM204","model":"Honda Civic","body":"sedan"},"cover":"liability","driver":"Maria Alvarez"},{"car":{"plate":"4PRT918","model":"Ford Ranger","body":"pickup"},"cover":"liability","driver":"Daniel Alvarez"}],"drivers":[{"name":"Maria Alvarez","age":"adult"},{"name":"Daniel Alvarez","age":"adult"}],"address":{"street":"14 Alder Lane","area":"suburb"}},"now":{"vehicles":[{"car":{"plate":"7KLM204","model":"Honda Civic","body":"sedan"},"cover":"liability","driver":"Maria Alvarez"}],"drivers":[{"name":"Maria Alvarez","age":"adult"},{"name":"Daniel Alvarez","age":"adult"}],"address":{"street":"14 Alder Lane","area":"suburb"}},"old_price":16394,"new_price":8197},{"from":195,"until":235,"was":{"vehicles":[{"car":{"plate":"7KLM204","model":"Honda Civic","body":"sedan"},"cover":"full","driver":"Maria Alvarez"},{"car":{"plate":"4PRT918","model":"Ford Ranger","body":"pickup"},"cover":"liability","driver":"Daniel Alvarez"}],"drivers":[{"name":"Maria Alvarez","age":"adult"},{"name":"Daniel Alvarez","age":"adult"},{"name":"Leo Alvarez","age":"young"}],"address":{"street":"14 Alder Lane","area":"suburb"}},"now":{"vehicles":[{"car":{"plate":"7KLM204","model":"Honda Civic","body":"sedan"},"cover":"full","driver":"Maria Alvarez"}],"drivers":[{"name":"Maria Alvarez","age":"adult"},{"name":"Daniel Alvarez","age":"adult"},{"name":"Leo Alvarez","age":"young"}],"address":{"street":"14 Alder Lane","area":"suburb"}},"old_price":22137,"new_price":14684},{"from":235,"until":243,"was":{"vehicles":[{"car":{"plate":"7KLM204","model":"Honda Civic","body":"sedan"},"cover":"full","driver":"Maria Alvarez"},{"car":{"plate":"4PRT918","model":"Ford Ranger","body":"pickup"},"cover":"liability","driver":"Daniel Alvarez"}],"drivers":[{"name":"Maria Alvarez","age":"adult"},{"name":"Daniel Alvarez","age":"adult"},{"name":"Leo Alvarez","age":"young"}],"address":{"street":"220 Harbor Street","area":"city"}},"now":{"vehicles":[{"car":{"plate":"7KLM204","model":"Honda Civic","body":"sedan"},"cover":"full","driver":"Maria Alvarez"}],"drivers":[{"name":"Maria Alvarez","age":"adult"},{"name":"Daniel Alvarez","age":"adult"},{"name":"Leo Alvarez","age":"young"}],"address":{"street":"220 Harbor Street","area":"city"}},"old_price":5584,"new_price":3647},{"from":243,"until":365,"was":{"vehicles":[{"car":{"plate":"4PRT918","model":"Ford Ranger","body":"pickup"},"cover":"liability","driver":"Daniel Alvarez"},{"car":{"plate":"5KIA300","model":"Kia Niro","body":"suv"},"cover":"liability","driver":"Daniel Alvarez"}],"drivers":[{"name":"Maria Alvarez","age":"adult"},{"name":"Daniel Alvarez","age":"adult"},{"name":"Leo Alvarez","age":"young"}],"address":{"street":"220 Harbor Street","area":"city"}},"now":{"vehicles":[{"car":{"plate":"5KIA300","model":"Kia Niro","body":"suv"},"cover":"liability","driver":"Daniel Alvarez"}],"drivers":[{"name":"Maria Alvarez","age":"adult"},{"name":"Daniel Alvarez","age":"adult"},{"name":"Leo Alvarez","age":"young"}],"address":{"street":"220 Harbor Street","area":"city"}},"old_price":70393,"new_price":40845}],"charges":[{"day":0,"was":64000,"now":64000},{"amendment":1,"day":67,"was":58783,"now":58783},{"amendment":5,"day":151,"now":-39868},{"amendment":2,"day":195,"was":30740,"now":30739},{"amendment":3,"day":235,"was":18805,"now":11539},{"amendment":4,"day":243,"was":-14774,"now":-14774}],"old_total":157554,"new_total":110419},{"amendment":6,"day":165,"reason":"","changes":[{"remove_driver":["Daniel Alvarez",null]}],"later":[{"entry":{"amendment":2,"day":195,"written":{"add_driver":{"name":"Leo Alvarez","age":"young"}}},"outlook":{}},{"entry":{"amendment":2,"day":195,"written":{"set_cover":[{"plate":"7KLM204","model":"Honda Civic","body":"sedan"},"liability","full"]}},"outlook":{}},{"entry":{"amendment":3,"day":235,"written":{"move":[{"street":"14 Alder Lane","area":"suburb"},{"street":"220 Harbor Street","area":"city"}]}},"outlook":{}},{"entry":{"amendment":4,"day":243,"written":{"remove_vehicle":{"plate":"7KLM204","model":"Honda Civic","body":"sedan"}}},"conflict":{"change":{"remove_vehicle":{"plate":"7KLM204","model":"Honda Civic","body":"sedan"}},"problem":{"last_car":{"plate":"7KLM204","model":"Honda Civic","body":"sedan"}},"choices":["withdraw"],"decision":"withdraw"},"outlook":{"is_held_back":true}},{"entry":{"amendment":4,"day":243,"written":{"add_vehicle":{"car":{"plate":"5KIA300","model":"Kia Niro","body":"suv"},"cover":"liability","driver":"Daniel Alvarez"}}},"conflict":{"change":{"add_vehicle":{"car":{"plate":"5KIA300","model":"Kia Niro","body":"suv"},"cover":"liability","driver":"Daniel Alvarez"}},"problem":{"driver_missing":"Daniel Alvarez"},"choices":[{"rewrite":{"add_vehicle":{"car":{"plate":"5KIA300","model":"Kia Niro","body":"suv"},"cover":"liability","driver":"Maria Alvarez"}}},{"rewrite":{"add_vehicle":{"car":{"plate":"5KIA300","model":"Kia Niro","body":"suv"},"cover":"liability","driver":"Leo Alvarez"}}},"withdraw"],"decision":"withdraw"},"outlook":{"supposed":{"vehicles":[],"drivers":[{"name":"Maria Alvarez","age":"adult"},{"name":"Leo Alvarez","age":"young"}],"address":{"street":"220 Harbor Street","area":"city"}}}}],"stretches":[{"from":0,"until":67,"was":{"vehicles":[{"car":{"plate":"7KLM204","model":"Honda Civic","body":"sedan"},"cover":"liability","driver":"Maria Alvarez"}],"drivers":[{"name":"Maria Alvarez","age":"adult"}],"address":{"street":"14 Alder Lane","area":"suburb"}},"now":{"vehicles":[{"car":{"plate":"7KLM204","model":"Honda Civic","body":"sedan"},"cover":"liability","driver":"Maria Alvarez"}],"drivers":[{"name":"Maria Alvarez","age":"adult"}],"address":{"street":"14 Alder Lane","area":"suburb"}},"old_price":11747,"new_price":11747},{"from":67,"until":151,"was":{"vehicles":[{"car":{"plate":"7KLM204","model":"Honda Civic","body":"sedan"},"cover":"liability","driver":"Maria Alvarez"},{"car":{"plate":"4PRT918","model":"Ford Ranger","body":"pickup"},"cover":"liability","driver":"Daniel Alvarez"}],"drivers":[{"name":"Maria Alvarez","age":"adult"},{"name":"Daniel Alvarez","age":"adult"}],"address":{"street":"14 Alder Lane","area":"suburb"}},"now":{"vehicles":[{"car":{"plate":"7KLM204","model":"Honda Civic","body":"sedan"},"cover":"liability","driver":"Maria Alvarez"},{"car":{"plate":"4PRT918","model":"Ford Ranger","body":"pickup"},"cover":"liability","driver":"Daniel Alvarez"}],"drivers":[{"name":"Maria Alvarez","age":"adult"},{"name":"Daniel Alvarez","age":"adult"}],"address":{"street":"14 Alder Lane","area":"suburb"}},"old_price":31299,"new_price":31299},{"from":151,"until":165,"was":{"vehicles":[{"car":{"plate":"7KLM204","model":"Honda Civic","body":"sedan"},"cover":"liability","driver":"Maria Alvarez"}],"drivers":[{"name":"Maria Alvarez","age":"adult"},{"name":"Daniel Alvarez","age":"adult"}],"address":{"street":"14 Alder Lane","area":"suburb"}},"now":{"vehicles":[{"car":{"plate":"7KLM204","model":"Honda Civic","body":"sedan"},"cover":"liability","driver":"Maria Alvarez"}],"drivers":[{"name":"Maria Alvarez","age":"adult"},{"name":"Daniel Alvarez","age":"adult"}],"address":{"street":"14 Alder Lane","area":"suburb"}},"old_price":2608,"new_price":2608},{"from":165,"until":195,"was":{"vehicles":[{"car":{"plate":"7KLM204","model":"Honda Civic","body":"sedan"},"cover":"liability","driver":"Maria Alvarez"}],"drivers":[{"name":"Maria Alvarez","age":"adult"},{"name":"Daniel Alvarez","age":"adult"}],"address":{"street":"14 Alder Lane","area":"suburb"}},"now":{"vehicles":[{"car":{"plate":"7KLM204","model":"Honda Civic","body":"sedan"},"cover":"liability","driver":"Maria Alvarez"}],"drivers":[{"name":"Maria Alvarez","age":"adult"}],"address":{"street":"14 Alder Lane","area":"suburb"}},"old_price":5589,"new_price":5260},{"from":195,"until":235,"was":{"vehicles":[{"car":{"plate":"7KLM204","model":"Honda Civic","body":"sedan"},"cover":"full","driver":"Maria Alvarez"}],"drivers":[{"name":"Maria Alvarez","age":"adult"},{"name":"Daniel Alvarez","age":"adult"},{"name":"Leo Alvarez","age":"young"}],"address":{"street":"14 Alder Lane","area":"suburb"}},"now":{"vehicles":[{"car":{"plate":"7KLM204","model":"Honda Civic","body":"sedan"},"cover":"full","driver":"Maria Alvarez"}],"drivers":[{"name":"Maria Alvarez","age":"adult"},{"name":"Leo Alvarez","age":"young"}],"address":{"street":"14 Alder Lane","area":"suburb"}},"old_price":14684,"new_price":14246},{"from":235,"until":243,"was":{"vehicles":[{"car":{"plate":"7KLM204","model":"Honda Civic","body":"sedan"},"cover":"full","driver":"Maria Alvarez"}],"drivers":[{"name":"Maria Alvarez","age":"adult"},{"name":"Daniel Alvarez","age":"adult"},{"name":"Leo Alvarez","age":"young"}],"address":{"street":"220 Harbor Street","area":"city"}},"now":{"vehicles":[{"car":{"plate":"7KLM204","model":"Honda Civic","body":"sedan"},"cover":"full","driver":"Maria Alvarez"}],"drivers":[{"name":"Maria Alvarez","age":"adult"},{"name":"Leo Alvarez","age":"young"}],"address":{"street":"220 Harbor Street","area":"city"}},"old_price":3647,"new_price":3560},{"from":243,"until":365,"was":{"vehicles":[{"car":{"plate":"5KIA300","model":"Kia Niro","body":"suv"},"cover":"liability","driver":"Daniel Alvarez"}],"drivers":[{"name":"Maria Alvarez","age":"adult"},{"name":"Daniel Alvarez","age":"adult"},{"name":"Leo Alvarez","age":"young"}],"address":{"street":"220 Harbor Street","area":"city"}},"now":{"vehicles":[{"car":{"plate":"7KLM204","model":"Honda Civic","body":"sedan"},"cover":"full","driver":"Maria Alvarez"}],"drivers":[{"name":"Maria Alvarez","age":"adult"},{"name":"Leo Alvarez","age":"young"}],"address":{"street":"220 Harbor Street","area":"city"}},"old_price":40845,"new_price":54282}],"charges":[{"day":0,"was":64000,"now":64000},{"amendment":1,"day":67,"was":58783,"now":58783},{"amendment":5,"day":151,"was":-39868,"now":-39868},{"amendment":6,"day":165,"now":-2192},{"amendment":2,"day":195,"was":30739,"now":30739},{"amendment":3,"day":235,"was":11539,"now":11540},{"amendment":4,"day":243,"was":-14774,"now":0}],"old_total":110419,"new_total":123002}]},"draft":{"effective":"2026-06-15","reason":"","changes":[],"rulings":[[8,{"decision":{"restore":{"notice":6,"change":{"add_vehicle":{"car":{"plate":"5KIA300","model":"Kia Niro","body":"suv"},"cover":"liability","driver":"Daniel Alvarez"}},"is_whole":false}},"choices":[{"restore":{"notice":6,"change":{"add_vehicle":{"car":{"plate":"5KIA300","model":"Kia Niro","body":"suv"},"cover":"liability","driver":"Daniel Alvarez"}},"is_whole":false}},"leave"]}]],"undoes":6}}]}