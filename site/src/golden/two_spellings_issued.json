{"folders":[{"policy":{"stet_version":2,"number":"AU-1041","holder":"Maria Alvarez","start":"2026-01-01","history":{"length":365,"opening":{"vehicles":[{"car":{"plate":"7KLM204","model":"Honda Civic","body":"sedan"},"cover":"liability","driver":"Maria Alvarez"}],"drivers":[{"name":"Maria Alvarez","age":"adult"}],"address":{"street":"14 Alder Lane","area":"suburb"}},"entries":[{"amendment":1,"day":67,"written":{"add_driver":{"name":"Daniel Alvarez","age":"adult"}}},{"amendment":1,"day":67,"written":{"add_vehicle":{"car":{"plate":"4PRT918","model":"Ford Ranger","body":"pickup"},"cover":"liability","driver":"Daniel Alvarez"}}},{"amendment":7,"day":152,"written":{"add_driver":{"name":"Nina Alvarez","age":"young"}}},{"amendment":6,"day":160,"written":{"add_driver":{"name":"leo alvarez","age":"young"}}},{"amendment":2,"day":195,"written":{"add_driver":{"name":"Leo Alvarez","age":"young"}}},{"amendment":2,"day":195,"written":{"set_cover":[{"plate":"7KLM204","model":"Honda Civic","body":"sedan"},"liability","full"]}},{"amendment":3,"day":235,"written":{"move":[{"street":"14 Alder Lane","area":"suburb"},{"street":"220 Harbor Street","area":"city"}]}}]},"notices":[{"amendment":1,"day":67,"reported":"2026-03-09","reason":"Daniel and his pickup join the policy","changes":[{"add_driver":{"name":"Daniel Alvarez","age":"adult"}},{"add_vehicle":{"car":{"plate":"4PRT918","model":"Ford Ranger","body":"pickup"},"cover":"liability","driver":"Daniel Alvarez"}}],"later":[],"stretches":[{"from":0,"until":67,"was":{"vehicles":[{"car":{"plate":"7KLM204","model":"Honda Civic","body":"sedan"},"cover":"liability","driver":"Maria Alvarez"}],"drivers":[{"name":"Maria Alvarez","age":"adult"}],"address":{"street":"14 Alder Lane","area":"suburb"}},"now":{"vehicles":[{"car":{"plate":"7KLM204","model":"Honda Civic","body":"sedan"},"cover":"liability","driver":"Maria Alvarez"}],"drivers":[{"name":"Maria Alvarez","age":"adult"}],"address":{"street":"14 Alder Lane","area":"suburb"}},"old_price":11747,"new_price":11747},{"from":67,"until":365,"was":{"vehicles":[{"car":{"plate":"7KLM204","model":"Honda Civic","body":"sedan"},"cover":"liability","driver":"Maria Alvarez"}],"drivers":[{"name":"Maria Alvarez","age":"adult"}],"address":{"street":"14 Alder Lane","area":"suburb"}},"now":{"vehicles":[{"car":{"plate":"7KLM204","model":"Honda Civic","body":"sedan"},"cover":"liability","driver":"Maria Alvarez"},{"car":{"plate":"4PRT918","model":"Ford Ranger","body":"pickup"},"cover":"liability","driver":"Daniel Alvarez"}],"drivers":[{"name":"Maria Alvarez","age":"adult"},{"name":"Daniel Alvarez","age":"adult"}],"address":{"street":"14 Alder Lane","area":"suburb"}},"old_price":52253,"new_price":111036}],"charges":[{"day":0,"was":64000,"now":64000},{"amendment":1,"day":67,"now":58783}],"old_total":64000,"new_total":122783},{"amendment":2,"day":195,"reported":"2026-07-15","reason":"Leo has passed his driving test","changes":[{"add_driver":{"name":"Leo Alvarez","age":"young"}},{"set_cover":[{"plate":"7KLM204","model":"Honda Civic","body":"sedan"},"liability","full"]}],"later":[],"stretches":[{"from":0,"until":67,"was":{"vehicles":[{"car":{"plate":"7KLM204","model":"Honda Civic","body":"sedan"},"cover":"liability","driver":"Maria Alvarez"}],"drivers":[{"name":"Maria Alvarez","age":"adult"}],"address":{"street":"14 Alder Lane","area":"suburb"}},"now":{"vehicles":[{"car":{"plate":"7KLM204","model":"Honda Civic","body":"sedan"},"cover":"liability","driver":"Maria Alvarez"}],"drivers":[{"name":"Maria Alvarez","age":"adult"}],"address":{"street":"14 Alder Lane","area":"suburb"}},"old_price":11747,"new_price":11747},{"from":67,"until":195,"was":{"vehicles":[{"car":{"plate":"7KLM204","model":"Honda Civic","body":"sedan"},"cover":"liability","driver":"Maria Alvarez"},{"car":{"plate":"4PRT918","model":"Ford Ranger","body":"pickup"},"cover":"liability","driver":"Daniel Alvarez"}],"drivers":[{"name":"Maria Alvarez","age":"adult"},{"name":"Daniel Alvarez","age":"adult"}],"address":{"street":"14 Alder Lane","area":"suburb"}},"now":{"vehicles":[{"car":{"plate":"7KLM204","model":"Honda Civic","body":"sedan"},"cover":"liability","driver":"Maria Alvarez"},{"car":{"plate":"4PRT918","model":"Ford Ranger","body":"pickup"},"cover":"liability","driver":"Daniel Alvarez"}],"drivers":[{"name":"Maria Alvarez","age":"adult"},{"name":"Daniel Alvarez","age":"adult"}],"address":{"street":"14 Alder Lane","area":"suburb"}},"old_price":47693,"new_price":47693},{"from":195,"until":365,"was":{"vehicles":[{"car":{"plate":"7KLM204","model":"Honda Civic","body":"sedan"},"cover":"liability","driver":"Maria Alvarez"},{"car":{"plate":"4PRT918","model":"Ford Ranger","body":"pickup"},"cover":"liability","driver":"Daniel Alvarez"}],"drivers":[{"name":"Maria Alvarez","age":"adult"},{"name":"Daniel Alvarez","age":"adult"}],"address":{"street":"14 Alder Lane","area":"suburb"}},"now":{"vehicles":[{"car":{"plate":"7KLM204","model":"Honda Civic","body":"sedan"},"cover":"full","driver":"Maria Alvarez"},{"car":{"plate":"4PRT918","model":"Ford Ranger","body":"pickup"},"cover":"liability","driver":"Daniel Alvarez"}],"drivers":[{"name":"Maria Alvarez","age":"adult"},{"name":"Daniel Alvarez","age":"adult"},{"name":"Leo Alvarez","age":"young"}],"address":{"street":"14 Alder Lane","area":"suburb"}},"old_price":63343,"new_price":94083}],"charges":[{"day":0,"was":64000,"now":64000},{"amendment":1,"day":67,"was":58783,"now":58783},{"amendment":2,"day":195,"now":30740}],"old_total":122783,"new_total":153523},{"amendment":3,"day":235,"reported":"2026-08-24","reason":"The family has moved into town","changes":[{"move":[{"street":"14 Alder Lane","area":"suburb"},{"street":"220 Harbor Street","area":"city"}]}],"later":[],"stretches":[{"from":0,"until":67,"was":{"vehicles":[{"car":{"plate":"7KLM204","model":"Honda Civic","body":"sedan"},"cover":"liability","driver":"Maria Alvarez"}],"drivers":[{"name":"Maria Alvarez","age":"adult"}],"address":{"street":"14 Alder Lane","area":"suburb"}},"now":{"vehicles":[{"car":{"plate":"7KLM204","model":"Honda Civic","body":"sedan"},"cover":"liability","driver":"Maria Alvarez"}],"drivers":[{"name":"Maria Alvarez","age":"adult"}],"address":{"street":"14 Alder Lane","area":"suburb"}},"old_price":11747,"new_price":11747},{"from":67,"until":195,"was":{"vehicles":[{"car":{"plate":"7KLM204","model":"Honda Civic","body":"sedan"},"cover":"liability","driver":"Maria Alvarez"},{"car":{"plate":"4PRT918","model":"Ford Ranger","body":"pickup"},"cover":"liability","driver":"Daniel Alvarez"}],"drivers":[{"name":"Maria Alvarez","age":"adult"},{"name":"Daniel Alvarez","age":"adult"}],"address":{"street":"14 Alder Lane","area":"suburb"}},"now":{"vehicles":[{"car":{"plate":"7KLM204","model":"Honda Civic","body":"sedan"},"cover":"liability","driver":"Maria Alvarez"},{"car":{"plate":"4PRT918","model":"Ford Ranger","body":"pickup"},"cover":"liability","driver":"Daniel Alvarez"}],"drivers":[{"name":"Maria Alvarez","age":"adult"},{"name":"Daniel Alvarez","age":"adult"}],"address":{"street":"14 Alder Lane","area":"suburb"}},"old_price":47693,"new_price":47693},{"from":195,"until":235,"was":{"vehicles":[{"car":{"plate":"7KLM204","model":"Honda Civic","body":"sedan"},"cover":"full","driver":"Maria Alvarez"},{"car":{"plate":"4PRT918","model":"Ford Ranger","body":"pickup"},"cover":"liability","driver":"Daniel Alvarez"}],"drivers":[{"name":"Maria Alvarez","age":"adult"},{"name":"Daniel Alvarez","age":"adult"},{"name":"Leo Alvarez","age":"young"}],"address":{"street":"14 Alder Lane","area":"suburb"}},"now":{"vehicles":[{"car":{"plate":"7KLM204","model":"Honda Civic","body":"sedan"},"cover":"full","driver":"Maria Alvarez"},{"car":{"plate":"4PRT918","model":"Ford Ranger","body":"pickup"},"cover":"liability","driver":"Daniel Alvarez"}],"drivers":[{"name":"Maria Alvarez","age":"adult"},{"name":"Daniel Alvarez","age":"adult"},{"name":"Leo Alvarez","age":"young"}],"address":{"street":"14 Alder Lane","area":"suburb"}},"old_price":22137,"new_price":22137},{"from":235,"until":365,"was":{"vehicles":[{"car":{"plate":"7KLM204","model":"Honda Civic","body":"sedan"},"cover":"full","driver":"Maria Alvarez"},{"car":{"plate":"4PRT918","model":"Ford Ranger","body":"pickup"},"cover":"liability","driver":"Daniel Alvarez"}],"drivers":[{"name":"Maria Alvarez","age":"adult"},{"name":"Daniel Alvarez","age":"adult"},{"name":"Leo Alvarez","age":"young"}],"address":{"street":"14 Alder Lane","area":"suburb"}},"now":{"vehicles":[{"car":{"plate":"7KLM204","model":"Honda Civic","body":"sedan"},"cover":"full","driver":"Maria Alvarez"},{"car":{"plate":"4PRT918","model":"Ford Ranger","body":"pickup"},"cover":"liability","driver":"Daniel Alvarez"}],"drivers":[{"name":"Maria Alvarez","age":"adult"},{"name":"Daniel Alvarez","age":"adult"},{"name":"Leo Alvarez","age":"young"}],"address":{"street":"220 Harbor Street","area":"city"}},"old_price":71946,"new_price":90751}],"charges":[{"day":0,"was":64000,"now":64000},{"amendment":1,"day":67,"was":58783,"now":58783},{"amendment":2,"day":195,"was":30740,"now":30740},{"amendment":3,"day":235,"now":18805}],"old_total":153523,"new_total":172328},{"amendment":4,"day":151,"reason":"","changes":[{"add_driver":{"name":"Leo Alvarez","age":"young"}}],"later":[{"entry":{"amendment":2,"day":195,"written":{"add_driver":{"name":"Leo Alvarez","age":"young"}}},"conflict":{"change":{"add_driver":{"name":"Leo Alvarez","age":"young"}},"problem":{"driver_listed":"Leo Alvarez"},"choices":["withdraw"],"decision":"withdraw"},"is_absorbed":false},{"entry":{"amendment":2,"day":195,"written":{"set_cover":[{"plate":"7KLM204","model":"Honda Civic","body":"sedan"},"liability","full"]}},"is_absorbed":false},{"entry":{"amendment":3,"day":235,"written":{"move":[{"street":"14 Alder Lane","area":"suburb"},{"street":"220 Harbor Street","area":"city"}]}},"is_absorbed":false}],"stretches":[{"from":0,"until":67,"was":{"vehicles":[{"car":{"plate":"7KLM204","model":"Honda Civic","body":"sedan"},"cover":"liability","driver":"Maria Alvarez"}],"drivers":[{"name":"Maria Alvarez","age":"adult"}],"address":{"street":"14 Alder Lane","area":"suburb"}},"now":{"vehicles":[{"car":{"plate":"7KLM204","model":"Honda Civic","body":"sedan"},"cover":"liability","driver":"Maria Alvarez"}],"drivers":[{"name":"Maria Alvarez","age":"adult"}],"address":{"street":"14 Alder Lane","area":"suburb"}},"old_price":11747,"new_price":11747},{"from":67,"until":151,"was":{"vehicles":[{"car":{"plate":"7KLM204","model":"Honda Civic","body":"sedan"},"cover":"liability","driver":"Maria Alvarez"},{"car":{"plate":"4PRT918","model":"Ford Ranger","body":"pickup"},"cover":"liability","driver":"Daniel Alvarez"}],"drivers":[{"name":"Maria Alvarez","age":"adult"},{"name":"Daniel Alvarez","age":"adult"}],"address":{"street":"14 Alder Lane","area":"suburb"}},"now":{"vehicles":[{"car":{"plate":"7KLM204","model":"Honda Civic","body":"sedan"},"cover":"liability","driver":"Maria Alvarez"},{"car":{"plate":"4PRT918","model":"Ford Ranger","body":"pickup"},"cover":"liability","driver":"Daniel Alvarez"}],"drivers":[{"name":"Maria Alvarez","age":"adult"},{"name":"Daniel Alvarez","age":"adult"}],"address":{"street":"14 Alder Lane","area":"suburb"}},"old_price":31299,"new_price":31299},{"from":151,"until":195,"was":{"vehicles":[{"car":{"plate":"7KLM204","model":"Honda Civic","body":"sedan"},"cover":"liability","driver":"Maria Alvarez"},{"car":{"plate":"4PRT918","model":"Ford Ranger","body":"pickup"},"cover":"liability","driver":"Daniel Alvarez"}],"drivers":[{"name":"Maria Alvarez","age":"adult"},{"name":"Daniel Alvarez","age":"adult"}],"address":{"street":"14 Alder Lane","area":"suburb"}},"now":{"vehicles":[{"car":{"plate":"7KLM204","model":"Honda Civic","body":"sedan"},"cover":"liability","driver":"Maria Alvarez"},{"car":{"plate":"4PRT918","model":"Ford Ranger","body":"pickup"},"cover":"liability","driver":"Daniel Alvarez"}],"drivers":[{"name":"Maria Alvarez","age":"adult"},{"name":"Daniel Alvarez","age":"adult"},{"name":"Leo Alvarez","age":"young"}],"address":{"street":"14 Alder Lane","area":"suburb"}},"old_price":16394,"new_price":18564},{"from":195,"until":235,"was":{"vehicles":[{"car":{"plate":"7KLM204","model":"Honda Civic","body":"sedan"},"cover":"full","driver":"Maria Alvarez"},{"car":{"plate":"4PRT918","model":"Ford Ranger","body":"pickup"},"cover":"liability","driver":"Daniel Alvarez"}],"drivers":[{"name":"Maria Alvarez","age":"adult"},{"name":"Daniel Alvarez","age":"adult"},{"name":"Leo Alvarez","age":"young"}],"address":{"street":"14 Alder Lane","area":"suburb"}},"now":{"vehicles":[{"car":{"plate":"7KLM204","model":"Honda Civic","body":"sedan"},"cover":"full","driver":"Maria Alvarez"},{"car":{"plate":"4PRT918","model":"Ford Ranger","body":"pickup"},"cover":"liability","driver":"Daniel Alvarez"}],"drivers":[{"name":"Maria Alvarez","age":"adult"},{"name":"Daniel Alvarez","age":"adult"},{"name":"Leo Alvarez","age":"young"}],"address":{"street":"14 Alder Lane","area":"suburb"}},"old_price":22137,"new_price":22137},{"from":235,"until":365,"was":{"vehicles":[{"car":{"plate":"7KLM204","model":"Honda Civic","body":"sedan"},"cover":"full","driver":"Maria Alvarez"},{"car":{"plate":"4PRT918","model":"Ford Ranger","body":"pickup"},"cover":"liability","driver":"Daniel Alvarez"}],"drivers":[{"name":"Maria Alvarez","age":"adult"},{"name":"Daniel Alvarez","age":"adult"},{"name":"Leo Alvarez","age":"young"}],"address":{"street":"220 Harbor Street","area":"city"}},"now":{"vehicles":[{"car":{"plate":"7KLM204","model":"Honda Civic","body":"sedan"},"cover":"full","driver":"Maria Alvarez"},{"car":{"plate":"4PRT918","model":"Ford Ranger","body":"pickup"},"cover":"liability","driver":"Daniel Alvarez"}],"drivers":[{"name":"Maria Alvarez","age":"adult"},{"name":"Daniel Alvarez","age":"adult"},{"name":"Leo Alvarez","age":"young"}],"address":{"street":"220 Harbor Street","area":"city"}},"old_price":90751,"new_price":90751}],"charges":[{"day":0,"was":64000,"now":64000},{"amendment":1,"day":67,"was":58783,"now":58783},{"amendment":4,"day":151,"now":10554},{"amendment":2,"day":195,"was":30740,"now":22356},{"amendment":3,"day":235,"was":18805,"now":18805}],"old_total":172328,"new_total":174498},{"amendment":5,"day":151,"reason":"","changes":[{"add_driver":{"name":"Nina Alvarez","age":"young"}}],"later":[{"entry":{"amendment":2,"day":195,"written":{"add_driver":{"name":"Leo Alvarez","age":"young"}},"decision":"withdraw"},"conflict":{"change":{"add_driver":{"name":"Leo Alvarez","age":"young"}},"choices":[{"restore":{"notice":4,"change":{"add_driver":{"name":"Leo Alvarez","age":"young"}},"is_whole":false}},"leave"],"decision":"leave"},"is_absorbed":false},{"entry":{"amendment":2,"day":195,"written":{"set_cover":[{"plate":"7KLM204","model":"Honda Civic","body":"sedan"},"liability","full"]}},"is_absorbed":false},{"entry":{"amendment":3,"day":235,"written":{"move":[{"street":"14 Alder Lane","area":"suburb"},{"street":"220 Harbor Street","area":"city"}]}},"is_absorbed":false}],"stretches":[{"from":0,"until":67,"was":{"vehicles":[{"car":{"plate":"7KLM204","model":"Honda Civic","body":"sedan"},"cover":"liability","driver":"Maria Alvarez"}],"drivers":[{"name":"Maria Alvarez","age":"adult"}],"address":{"street":"14 Alder Lane","area":"suburb"}},"now":{"vehicles":[{"car":{"plate":"7KLM204","model":"Honda Civic","body":"sedan"},"cover":"liability","driver":"Maria Alvarez"}],"drivers":[{"name":"Maria Alvarez","age":"adult"}],"address":{"street":"14 Alder Lane","area":"suburb"}},"old_price":11747,"new_price":11747},{"from":67,"until":151,"was":{"vehicles":[{"car":{"plate":"7KLM204","model":"Honda Civic","body":"sedan"},"cover":"liability","driver":"Maria Alvarez"},{"car":{"plate":"4PRT918","model":"Ford Ranger","body":"pickup"},"cover":"liability","driver":"Daniel Alvarez"}],"drivers":[{"name":"Maria Alvarez","age":"adult"},{"name":"Daniel Alvarez","age":"adult"}],"address":{"street":"14 Alder Lane","area":"suburb"}},"now":{"vehicles":[{"car":{"plate":"7KLM204","model":"Honda Civic","body":"sedan"},"cover":"liability","driver":"Maria Alvarez"},{"car":{"plate":"4PRT918","model":"Ford Ranger","body":"pickup"},"cover":"liability","driver":"Daniel Alvarez"}],"drivers":[{"name":"Maria Alvarez","age":"adult"},{"name":"Daniel Alvarez","age":"adult"}],"address":{"street":"14 Alder Lane","area":"suburb"}},"old_price":31299,"new_price":31299},{"from":151,"until":195,"was":{"vehicles":[{"car":{"plate":"7KLM204","model":"Honda Civic","body":"sedan"},"cover":"liability","driver":"Maria Alvarez"},{"car":{"plate":"4PRT918","model":"Ford Ranger","body":"pickup"},"cover":"liability","driver":"Daniel Alvarez"}],"drivers":[{"name":"Maria Alvarez","age":"adult"},{"name":"Daniel Alvarez","age":"adult"},{"name":"Leo Alvarez","age":"young"}],"address":{"street":"14 Alder Lane","area":"suburb"}},"now":{"vehicles":[{"car":{"plate":"7KLM204","model":"Honda Civic","body":"sedan"},"cover":"liability","driver":"Maria Alvarez"},{"car":{"plate":"4PRT918","model":"Ford Ranger","body":"pickup"},"cover":"liability","driver":"Daniel Alvarez"}],"drivers":[{"name":"Maria Alvarez","age":"adult"},{"name":"Daniel Alvarez","age":"adult"},{"name":"Nina Alvarez","age":"young"}],"address":{"street":"14 Alder Lane","area":"suburb"}},"old_price":18564,"new_price":18564},{"from":195,"until":235,"was":{"vehicles":[{"car":{"plate":"7KLM204","model":"Honda Civic","body":"sedan"},"cover":"full","driver":"Maria Alvarez"},{"car":{"plate":"4PRT918","model":"Ford Ranger","body":"pickup"},"cover":"liability","driver":"Daniel Alvarez"}],"drivers":[{"name":"Maria Alvarez","age":"adult"},{"name":"Daniel Alvarez","age":"adult"},{"name":"Leo Alvarez","age":"young"}],"address":{"street":"14 Alder Lane","area":"suburb"}},"now":{"vehicles":[{"car":{"plate":"7KLM204","model":"Honda Civic","body":"sedan"},"cover":"full","driver":"Maria Alvarez"},{"car":{"plate":"4PRT918","model":"Ford Ranger","body":"pickup"},"cover":"liability","driver":"Daniel Alvarez"}],"drivers":[{"name":"Maria Alvarez","age":"adult"},{"name":"Daniel Alvarez","age":"adult"},{"name":"Nina Alvarez","age":"young"}],"address":{"street":"14 Alder Lane","area":"suburb"}},"old_price":22137,"new_price":22137},{"from":235,"until":365,"was":{"vehicles":[{"car":{"plate":"7KLM204","model":"Honda Civic","body":"sedan"},"cover":"full","driver":"Maria Alvarez"},{"car":{"plate":"4PRT918","model":"Ford Ranger","body":"pickup"},"cover":"liability","driver":"Daniel Alvarez"}],"drivers":[{"name":"Maria Alvarez","age":"adult"},{"name":"Daniel Alvarez","age":"adult"},{"name":"Leo Alvarez","age":"young"}],"address":{"street":"220 Harbor Street","area":"city"}},"now":{"vehicles":[{"car":{"plate":"7KLM204","model":"Honda Civic","body":"sedan"},"cover":"full","driver":"Maria Alvarez"},{"car":{"plate":"4PRT918","model":"Ford Ranger","body":"pickup"},"cover":"liability","driver":"Daniel Alvarez"}],"drivers":[{"name":"Maria Alvarez","age":"adult"},{"name":"Daniel Alvarez","age":"adult"},{"name":"Nina Alvarez","age":"young"}],"address":{"street":"220 Harbor Street","area":"city"}},"old_price":90751,"new_price":90751}],"charges":[{"day":0,"was":64000,"now":64000},{"amendment":1,"day":67,"was":58783,"now":58783},{"amendment":4,"day":151,"was":10554,"now":0},{"amendment":5,"day":151,"now":10554},{"amendment":2,"day":195,"was":22356,"now":22356},{"amendment":3,"day":235,"was":18805,"now":18805}],"old_total":174498,"new_total":174498,"undone":{"amendment":4,"day":151,"rank":4,"changes":[{"add_driver":{"name":"Leo Alvarez","age":"young"}}]}},{"amendment":6,"day":160,"reason":"","changes":[{"add_driver":{"name":"leo alvarez","age":"young"}}],"later":[{"entry":{"amendment":2,"day":195,"written":{"add_driver":{"name":"Leo Alvarez","age":"young"}},"decision":"withdraw"},"is_absorbed":false},{"entry":{"amendment":2,"day":195,"written":{"set_cover":[{"plate":"7KLM204","model":"Honda Civic","body":"sedan"},"liability","full"]}},"is_absorbed":false},{"entry":{"amendment":3,"day":235,"written":{"move":[{"street":"14 Alder Lane","area":"suburb"},{"street":"220 Harbor Street","area":"city"}]}},"is_absorbed":false}],"stretches":[{"from":0,"until":67,"was":{"vehicles":[{"car":{"plate":"7KLM204","model":"Honda Civic","body":"sedan"},"cover":"liability","driver":"Maria Alvarez"}],"drivers":[{"name":"Maria Alvarez","age":"adult"}],"address":{"street":"14 Alder Lane","area":"suburb"}},"now":{"vehicles":[{"car":{"plate":"7KLM204","model":"Honda Civic","body":"sedan"},"cover":"liability","driver":"Maria Alvarez"}],"drivers":[{"name":"Maria Alvarez","age":"adult"}],"address":{"street":"14 Alder Lane","area":"suburb"}},"old_price":11747,"new_price":11747},{"from":67,"until":151,"was":{"vehicles":[{"car":{"plate":"7KLM204","model":"Honda Civic","body":"sedan"},"cover":"liability","driver":"Maria Alvarez"},{"car":{"plate":"4PRT918","model":"Ford Ranger","body":"pickup"},"cover":"liability","driver":"Daniel Alvarez"}],"drivers":[{"name":"Maria Alvarez","age":"adult"},{"name":"Daniel Alvarez","age":"adult"}],"address":{"street":"14 Alder Lane","area":"suburb"}},"now":{"vehicles":[{"car":{"plate":"7KLM204","model":"Honda Civic","body":"sedan"},"cover":"liability","driver":"Maria Alvarez"},{"car":{"plate":"4PRT918","model":"Ford Ranger","body":"pickup"},"cover":"liability","driver":"Daniel Alvarez"}],"drivers":[{"name":"Maria Alvarez","age":"adult"},{"name":"Daniel Alvarez","age":"adult"}],"address":{"street":"14 Alder Lane","area":"suburb"}},"old_price":31299,"new_price":31299},{"from":151,"until":160,"was":{"vehicles":[{"car":{"plate":"7KLM204","model":"Honda Civic","body":"sedan"},"cover":"liability","driver":"Maria Alvarez"},{"car":{"plate":"4PRT918","model":"Ford Ranger","body":"pickup"},"cover":"liability","driver":"Daniel Alvarez"}],"drivers":[{"name":"Maria Alvarez","age":"adult"},{"name":"Daniel Alvarez","age":"adult"},{"name":"Nina Alvarez","age":"young"}],"address":{"street":"14 Alder Lane","area":"suburb"}},"now":{"vehicles":[{"car":{"plate":"7KLM204","model":"Honda Civic","body":"sedan"},"cover":"liability","driver":"Maria Alvarez"},{"car":{"plate":"4PRT918","model":"Ford Ranger","body":"pickup"},"cover":"liability","driver":"Daniel Alvarez"}],"drivers":[{"name":"Maria Alvarez","age":"adult"},{"name":"Daniel Alvarez","age":"adult"},{"name":"Nina Alvarez","age":"young"}],"address":{"street":"14 Alder Lane","area":"suburb"}},"old_price":3797,"new_price":3797},{"from":160,"until":195,"was":{"vehicles":[{"car":{"plate":"7KLM204","model":"Honda Civic","body":"sedan"},"cover":"liability","driver":"Maria Alvarez"},{"car":{"plate":"4PRT918","model":"Ford Ranger","body":"pickup"},"cover":"liability","driver":"Daniel Alvarez"}],"drivers":[{"name":"Maria Alvarez","age":"adult"},{"name":"Daniel Alvarez","age":"adult"},{"name":"Nina Alvarez","age":"young"}],"address":{"street":"14 Alder Lane","area":"suburb"}},"now":{"vehicles":[{"car":{"plate":"7KLM204","model":"Honda Civic","body":"sedan"},"cover":"liability","driver":"Maria Alvarez"},{"car":{"plate":"4PRT918","model":"Ford Ranger","body":"pickup"},"cover":"liability","driver":"Daniel Alvarez"}],"drivers":[{"name":"Maria Alvarez","age":"adult"},{"name":"Daniel Alvarez","age":"adult"},{"name":"Nina Alvarez","age":"young"},{"name":"leo alvarez","age":"young"}],"address":{"street":"14 Alder Lane","area":"suburb"}},"old_price":14767,"new_price":16493},{"from":195,"until":235,"was":{"vehicles":[{"car":{"plate":"7KLM204","model":"Honda Civic","body":"sedan"},"cover":"full","driver":"Maria Alvarez"},{"car":{"plate":"4PRT918","model":"Ford Ranger","body":"pickup"},"cover":"liability","driver":"Daniel Alvarez"}],"drivers":[{"name":"Maria Alvarez","age":"adult"},{"name":"Daniel Alvarez","age":"adult"},{"name":"Nina Alvarez","age":"young"}],"address":{"street":"14 Alder Lane","area":"suburb"}},"now":{"vehicles":[{"car":{"plate":"7KLM204","model":"Honda Civic","body":"sedan"},"cover":"full","driver":"Maria Alvarez"},{"car":{"plate":"4PRT918","model":"Ford Ranger","body":"pickup"},"cover":"liability","driver":"Daniel Alvarez"}],"drivers":[{"name":"Maria Alvarez","age":"adult"},{"name":"Daniel Alvarez","age":"adult"},{"name":"Nina Alvarez","age":"young"},{"name":"leo alvarez","age":"young"}],"address":{"street":"14 Alder Lane","area":"suburb"}},"old_price":22137,"new_price":24109},{"from":235,"until":365,"was":{"vehicles":[{"car":{"plate":"7KLM204","model":"Honda Civic","body":"sedan"},"cover":"full","driver":"Maria Alvarez"},{"car":{"plate":"4PRT918","model":"Ford Ranger","body":"pickup"},"cover":"liability","driver":"Daniel Alvarez"}],"drivers":[{"name":"Maria Alvarez","age":"adult"},{"name":"Daniel Alvarez","age":"adult"},{"name":"Nina Alvarez","age":"young"}],"address":{"street":"220 Harbor Street","area":"city"}},"now":{"vehicles":[{"car":{"plate":"7KLM204","model":"Honda Civic","body":"sedan"},"cover":"full","driver":"Maria Alvarez"},{"car":{"plate":"4PRT918","model":"Ford Ranger","body":"pickup"},"cover":"liability","driver":"Daniel Alvarez"}],"drivers":[{"name":"Maria Alvarez","age":"adult"},{"name":"Daniel Alvarez","age":"adult"},{"name":"Nina Alvarez","age":"young"},{"name":"leo alvarez","age":"young"}],"address":{"street":"220 Harbor Street","area":"city"}},"old_price":90751,"new_price":97162}],"charges":[{"day":0,"was":64000,"now":64000},{"amendment":1,"day":67,"was":58783,"now":58783},{"amendment":5,"day":151,"was":10554,"now":10554},{"amendment":6,"day":160,"now":10109},{"amendment":2,"day":195,"was":22356,"now":22356},{"amendment":3,"day":235,"was":18805,"now":18805}],"old_total":174498,"new_total":184607},{"amendment":7,"day":152,"reason":"","changes":[{"add_driver":{"name":"Nina Alvarez","age":"young"}}],"later":[{"entry":{"amendment":6,"day":160,"written":{"add_driver":{"name":"leo alvarez","age":"young"}}},"is_absorbed":false},{"entry":{"amendment":2,"day":195,"written":{"add_driver":{"name":"Leo Alvarez","age":"young"}},"decision":"withdraw"},"conflict":{"change":{"add_driver":{"name":"Leo Alvarez","age":"young"}},"choices":[{"restore":{"notice":4,"change":{"add_driver":{"name":"Leo Alvarez","age":"young"}},"is_whole":false}},"leave"],"decision":{"restore":{"notice":4,"change":{"add_driver":{"name":"Leo Alvarez","age":"young"}},"is_whole":false}}},"is_absorbed":false},{"entry":{"amendment":2,"day":195,"written":{"set_cover":[{"plate":"7KLM204","model":"Honda Civic","body":"sedan"},"liability","full"]}},"is_absorbed":false},{"entry":{"amendment":3,"day":235,"written":{"move":[{"street":"14 Alder Lane","area":"suburb"},{"street":"220 Harbor Street","area":"city"}]}},"is_absorbed":false}],"stretches":[{"from":0,"until":67,"was":{"vehicles":[{"car":{"plate":"7KLM204","model":"Honda Civic","body":"sedan"},"cover":"liability","driver":"Maria Alvarez"}],"drivers":[{"name":"Maria Alvarez","age":"adult"}],"address":{"street":"14 Alder Lane","area":"suburb"}},"now":{"vehicles":[{"car":{"plate":"7KLM204","model":"Honda Civic","body":"sedan"},"cover":"liability","driver":"Maria Alvarez"}],"drivers":[{"name":"Maria Alvarez","age":"adult"}],"address":{"street":"14 Alder Lane","area":"suburb"}},"old_price":11747,"new_price":11747},{"from":67,"until":151,"was":{"vehicles":[{"car":{"plate":"7KLM204","model":"Honda Civic","body":"sedan"},"cover":"liability","driver":"Maria Alvarez"},{"car":{"plate":"4PRT918","model":"Ford Ranger","body":"pickup"},"cover":"liability","driver":"Daniel Alvarez"}],"drivers":[{"name":"Maria Alvarez","age":"adult"},{"name":"Daniel Alvarez","age":"adult"}],"address":{"street":"14 Alder Lane","area":"suburb"}},"now":{"vehicles":[{"car":{"plate":"7KLM204","model":"Honda Civic","body":"sedan"},"cover":"liability","driver":"Maria Alvarez"},{"car":{"plate":"4PRT918","model":"Ford Ranger","body":"pickup"},"cover":"liability","driver":"Daniel Alvarez"}],"drivers":[{"name":"Maria Alvarez","age":"adult"},{"name":"Daniel Alvarez","age":"adult"}],"address":{"street":"14 Alder Lane","area":"suburb"}},"old_price":31299,"new_price":31299},{"from":151,"until":152,"was":{"vehicles":[{"car":{"plate":"7KLM204","model":"Honda Civic","body":"sedan"},"cover":"liability","driver":"Maria Alvarez"},{"car":{"plate":"4PRT918","model":"Ford Ranger","body":"pickup"},"cover":"liability","driver":"Daniel Alvarez"}],"drivers":[{"name":"Maria Alvarez","age":"adult"},{"name":"Daniel Alvarez","age":"adult"},{"name":"Nina Alvarez","age":"young"}],"address":{"street":"14 Alder Lane","area":"suburb"}},"now":{"vehicles":[{"car":{"plate":"7KLM204","model":"Honda Civic","body":"sedan"},"cover":"liability","driver":"Maria Alvarez"},{"car":{"plate":"4PRT918","model":"Ford Ranger","body":"pickup"},"cover":"liability","driver":"Daniel Alvarez"}],"drivers":[{"name":"Maria Alvarez","age":"adult"},{"name":"Daniel Alvarez","age":"adult"}],"address":{"street":"14 Alder Lane","area":"suburb"}},"old_price":422,"new_price":372},{"from":152,"until":160,"was":{"vehicles":[{"car":{"plate":"7KLM204","model":"Honda Civic","body":"sedan"},"cover":"liability","driver":"Maria Alvarez"},{"car":{"plate":"4PRT918","model":"Ford Ranger","body":"pickup"},"cover":"liability","driver":"Daniel Alvarez"}],"drivers":[{"name":"Maria Alvarez","age":"adult"},{"name":"Daniel Alvarez","age":"adult"},{"name":"Nina Alvarez","age":"young"}],"address":{"street":"14 Alder Lane","area":"suburb"}},"now":{"vehicles":[{"car":{"plate":"7KLM204","model":"Honda Civic","body":"sedan"},"cover":"liability","driver":"Maria Alvarez"},{"car":{"plate":"4PRT918","model":"Ford Ranger","body":"pickup"},"cover":"liability","driver":"Daniel Alvarez"}],"drivers":[{"name":"Maria Alvarez","age":"adult"},{"name":"Daniel Alvarez","age":"adult"},{"name":"Nina Alvarez","age":"young"}],"address":{"street":"14 Alder Lane","area":"suburb"}},"old_price":3375,"new_price":3375},{"from":160,"until":195,"was":{"vehicles":[{"car":{"plate":"7KLM204","model":"Honda Civic","body":"sedan"},"cover":"liability","driver":"Maria Alvarez"},{"car":{"plate":"4PRT918","model":"Ford Ranger","body":"pickup"},"cover":"liability","driver":"Daniel Alvarez"}],"drivers":[{"name":"Maria Alvarez","age":"adult"},{"name":"Daniel Alvarez","age":"adult"},{"name":"Nina Alvarez","age":"young"},{"name":"leo alvarez","age":"young"}],"address":{"street":"14 Alder Lane","area":"suburb"}},"now":{"vehicles":[{"car":{"plate":"7KLM204","model":"Honda Civic","body":"sedan"},"cover":"liability","driver":"Maria Alvarez"},{"car":{"plate":"4PRT918","model":"Ford Ranger","body":"pickup"},"cover":"liability","driver":"Daniel Alvarez"}],"drivers":[{"name":"Maria Alvarez","age":"adult"},{"name":"Daniel Alvarez","age":"adult"},{"name":"Nina Alvarez","age":"young"},{"name":"leo alvarez","age":"young"}],"address":{"street":"14 Alder Lane","area":"suburb"}},"old_price":16493,"new_price":16493},{"from":195,"until":235,"was":{"vehicles":[{"car":{"plate":"7KLM204","model":"Honda Civic","body":"sedan"},"cover":"full","driver":"Maria Alvarez"},{"car":{"plate":"4PRT918","model":"Ford Ranger","body":"pickup"},"cover":"liability","driver":"Daniel Alvarez"}],"drivers":[{"name":"Maria Alvarez","age":"adult"},{"name":"Daniel Alvarez","age":"adult"},{"name":"Nina Alvarez","age":"young"},{"name":"leo alvarez","age":"young"}],"address":{"street":"14 Alder Lane","area":"suburb"}},"now":{"vehicles":[{"car":{"plate":"7KLM204","model":"Honda Civic","body":"sedan"},"cover":"full","driver":"Maria Alvarez"},{"car":{"plate":"4PRT918","model":"Ford Ranger","body":"pickup"},"cover":"liability","driver":"Daniel Alvarez"}],"drivers":[{"name":"Maria Alvarez","age":"adult"},{"name":"Daniel Alvarez","age":"adult"},{"name":"Nina Alvarez","age":"young"},{"name":"leo alvarez","age":"young"},{"name":"Leo Alvarez","age":"young"}],"address":{"street":"14 Alder Lane","area":"suburb"}},"old_price":24109,"new_price":26082},{"from":235,"until":365,"was":{"vehicles":[{"car":{"plate":"7KLM204","model":"Honda Civic","body":"sedan"},"cover":"full","driver":"Maria Alvarez"},{"car":{"plate":"4PRT918","model":"Ford Ranger","body":"pickup"},"cover":"liability","driver":"Daniel Alvarez"}],"drivers":[{"name":"Maria Alvarez","age":"adult"},{"name":"Daniel Alvarez","age":"adult"},{"name":"Nina Alvarez","age":"young"},{"name":"leo alvarez","age":"young"}],"address":{"street":"220 Harbor Street","area":"city"}},"now":{"vehicles":[{"car":{"plate":"7KLM204","model":"Honda Civic","body":"sedan"},"cover":"full","driver":"Maria Alvarez"},{"car":{"plate":"4PRT918","model":"Ford Ranger","body":"pickup"},"cover":"liability","driver":"Daniel Alvarez"}],"drivers":[{"name":"Maria Alvarez","age":"adult"},{"name":"Daniel Alvarez","age":"adult"},{"name":"Nina Alvarez","age":"young"},{"name":"leo alvarez","age":"young"},{"name":"Leo Alvarez","age":"young"}],"address":{"street":"220 Harbor Street","area":"city"}},"old_price":97162,"new_price":103573}],"charges":[{"day":0,"was":64000,"now":64000},{"amendment":1,"day":67,"was":58783,"now":58783},{"amendment":5,"day":151,"was":10554,"now":0},{"amendment":7,"day":152,"now":10504},{"amendment":6,"day":160,"was":10109,"now":10109},{"amendment":2,"day":195,"was":22356,"now":30740},{"amendment":3,"day":235,"was":18805,"now":18805}],"old_total":184607,"new_total":192941,"undone":{"amendment":5,"day":151,"rank":4,"changes":[{"add_driver":{"name":"Nina Alvarez","age":"young"}}]}}]},"draft":{"reason":"","changes":[],"rulings":[]}}]}