{"folders":[{"policy":{"stet_version":2,"number":"AU-1042","holder":"Tom Okafor","start":"2026-02-01","history":{"length":365,"opening":{"vehicles":[{"car":{"plate":"3HJD770","model":"Subaru Outback","body":"suv"},"cover":"full","driver":"Tom Okafor"}],"drivers":[{"name":"Tom Okafor","age":"adult"}],"address":{"street":"8 Quarry Road","area":"suburb"}},"entries":[{"amendment":1,"day":29,"written":{"add_driver":{"name":"Ada Okafor","age":"young"}}},{"amendment":1,"day":29,"written":{"add_vehicle":{"car":{"plate":"6BNC142","model":"Toyota Yaris","body":"compact"},"cover":"liability","driver":"Ada Okafor"}}},{"amendment":4,"day":150,"written":{"add_vehicle":{"car":{"plate":"8ZMX005","model":"Mazda MX-5","body":"sedan"},"cover":"collision","driver":"Ada Okafor"}}},{"amendment":2,"day":190,"written":{"add_vehicle":{"car":{"plate":"8ZMX005","model":"Mazda MX-5","body":"sports"},"cover":"collision","driver":"Ada Okafor"}},"decision":"withdraw"},{"amendment":3,"day":246,"written":{"set_cover":[{"plate":"6BNC142","model":"Toyota Yaris","body":"compact"},"liability","full"]}},{"amendment":3,"day":246,"written":{"set_cover":[{"plate":"8ZMX005","model":"Mazda MX-5","body":"sports"},"collision","full"]}}]},"notices":[{"amendment":1,"day":29,"reported":"2026-03-02","reason":"Ada’s first car","changes":[{"add_driver":{"name":"Ada Okafor","age":"young"}},{"add_vehicle":{"car":{"plate":"6BNC142","model":"Toyota Yaris","body":"compact"},"cover":"liability","driver":"Ada Okafor"}}],"later":[],"stretches":[{"from":0,"until":29,"was":{"vehicles":[{"car":{"plate":"3HJD770","model":"Subaru Outback","body":"suv"},"cover":"full","driver":"Tom Okafor"}],"drivers":[{"name":"Tom Okafor","age":"adult"}],"address":{"street":"8 Quarry Road","area":"suburb"}},"now":{"vehicles":[{"car":{"plate":"3HJD770","model":"Subaru Outback","body":"suv"},"cover":"full","driver":"Tom Okafor"}],"drivers":[{"name":"Tom Okafor","age":"adult"}],"address":{"street":"8 Quarry Road","area":"suburb"}},"old_price":10900,"new_price":10900},{"from":29,"until":365,"was":{"vehicles":[{"car":{"plate":"3HJD770","model":"Subaru Outback","body":"suv"},"cover":"full","driver":"Tom Okafor"}],"drivers":[{"name":"Tom Okafor","age":"adult"}],"address":{"street":"8 Quarry Road","area":"suburb"}},"now":{"vehicles":[{"car":{"plate":"3HJD770","model":"Subaru Outback","body":"suv"},"cover":"full","driver":"Tom Okafor"},{"car":{"plate":"6BNC142","model":"Toyota Yaris","body":"compact"},"cover":"liability","driver":"Ada Okafor"}],"drivers":[{"name":"Tom Okafor","age":"adult"},{"name":"Ada Okafor","age":"young"}],"address":{"street":"8 Quarry Road","area":"suburb"}},"old_price":126300,"new_price":219459}],"charges":[{"day":0,"was":137200,"now":137200},{"amendment":1,"day":29,"now":93159}],"old_total":137200,"new_total":230359},{"amendment":2,"day":190,"reported":"2026-08-10","reason":"A weekend car, in Ada’s name","changes":[{"add_vehicle":{"car":{"plate":"8ZMX005","model":"Mazda MX-5","body":"sports"},"cover":"collision","driver":"Ada Okafor"}}],"later":[],"stretches":[{"from":0,"until":29,"was":{"vehicles":[{"car":{"plate":"3HJD770","model":"Subaru Outback","body":"suv"},"cover":"full","driver":"Tom Okafor"}],"drivers":[{"name":"Tom Okafor","age":"adult"}],"address":{"street":"8 Quarry Road","area":"suburb"}},"now":{"vehicles":[{"car":{"plate":"3HJD770","model":"Subaru Outback","body":"suv"},"cover":"full","driver":"Tom Okafor"}],"drivers":[{"name":"Tom Okafor","age":"adult"}],"address":{"street":"8 Quarry Road","area":"suburb"}},"old_price":10900,"new_price":10900},{"from":29,"until":190,"was":{"vehicles":[{"car":{"plate":"3HJD770","model":"Subaru Outback","body":"suv"},"cover":"full","driver":"Tom Okafor"},{"car":{"plate":"6BNC142","model":"Toyota Yaris","body":"compact"},"cover":"liability","driver":"Ada Okafor"}],"drivers":[{"name":"Tom Okafor","age":"adult"},{"name":"Ada Okafor","age":"young"}],"address":{"street":"8 Quarry Road","area":"suburb"}},"now":{"vehicles":[{"car":{"plate":"3HJD770","model":"Subaru Outback","body":"suv"},"cover":"full","driver":"Tom Okafor"},{"car":{"plate":"6BNC142","model":"Toyota Yaris","body":"compact"},"cover":"liability","driver":"Ada Okafor"}],"drivers":[{"name":"Tom Okafor","age":"adult"},{"name":"Ada Okafor","age":"young"}],"address":{"street":"8 Quarry Road","area":"suburb"}},"old_price":105157,"new_price":105157},{"from":190,"until":365,"was":{"vehicles":[{"car":{"plate":"3HJD770","model":"Subaru Outback","body":"suv"},"cover":"full","driver":"Tom Okafor"},{"car":{"plate":"6BNC142","model":"Toyota Yaris","body":"compact"},"cover":"liability","driver":"Ada Okafor"}],"drivers":[{"name":"Tom Okafor","age":"adult"},{"name":"Ada Okafor","age":"young"}],"address":{"street":"8 Quarry Road","area":"suburb"}},"now":{"vehicles":[{"car":{"plate":"3HJD770","model":"Subaru Outback","body":"suv"},"cover":"full","driver":"Tom Okafor"},{"car":{"plate":"6BNC142","model":"Toyota Yaris","body":"compact"},"cover":"liability","driver":"Ada Okafor"},{"car":{"plate":"8ZMX005","model":"Mazda MX-5","body":"sports"},"cover":"collision","driver":"Ada Okafor"}],"drivers":[{"name":"Tom Okafor","age":"adult"},{"name":"Ada Okafor","age":"young"}],"address":{"street":"8 Quarry Road","area":"suburb"}},"old_price":114302,"new_price":236658}],"charges":[{"day":0,"was":137200,"now":137200},{"amendment":1,"day":29,"was":93159,"now":93159},{"amendment":2,"day":190,"now":122356}],"old_total":230359,"new_total":352715},{"amendment":3,"day":246,"reported":"2026-10-05","reason":"Full cover for the winter","changes":[{"set_cover":[{"plate":"6BNC142","model":"Toyota Yaris","body":"compact"},"liability","full"]},{"set_cover":[{"plate":"8ZMX005","model":"Mazda MX-5","body":"sports"},"collision","full"]}],"later":[],"stretches":[{"from":0,"until":29,"was":{"vehicles":[{"car":{"plate":"3HJD770","model":"Subaru Outback","body":"suv"},"cover":"full","driver":"Tom Okafor"}],"drivers":[{"name":"Tom Okafor","age":"adult"}],"address":{"street":"8 Quarry Road","area":"suburb"}},"now":{"vehicles":[{"car":{"plate":"3HJD770","model":"Subaru Outback","body":"suv"},"cover":"full","driver":"Tom Okafor"}],"drivers":[{"name":"Tom Okafor","age":"adult"}],"address":{"street":"8 Quarry Road","area":"suburb"}},"old_price":10900,"new_price":10900},{"from":29,"until":190,"was":{"vehicles":[{"car":{"plate":"3HJD770","model":"Subaru Outback","body":"suv"},"cover":"full","driver":"Tom Okafor"},{"car":{"plate":"6BNC142","model":"Toyota Yaris","body":"compact"},"cover":"liability","driver":"Ada Okafor"}],"drivers":[{"name":"Tom Okafor","age":"adult"},{"name":"Ada Okafor","age":"young"}],"address":{"street":"8 Quarry Road","area":"suburb"}},"now":{"vehicles":[{"car":{"plate":"3HJD770","model":"Subaru Outback","body":"suv"},"cover":"full","driver":"Tom Okafor"},{"car":{"plate":"6BNC142","model":"Toyota Yaris","body":"compact"},"cover":"liability","driver":"Ada Okafor"}],"drivers":[{"name":"Tom Okafor","age":"adult"},{"name":"Ada Okafor","age":"young"}],"address":{"street":"8 Quarry Road","area":"suburb"}},"old_price":105157,"new_price":105157},{"from":190,"until":246,"was":{"vehicles":[{"car":{"plate":"3HJD770","model":"Subaru Outback","body":"suv"},"cover":"full","driver":"Tom Okafor"},{"car":{"plate":"6BNC142","model":"Toyota Yaris","body":"compact"},"cover":"liability","driver":"Ada Okafor"},{"car":{"plate":"8ZMX005","model":"Mazda MX-5","body":"sports"},"cover":"collision","driver":"Ada Okafor"}],"drivers":[{"name":"Tom Okafor","age":"adult"},{"name":"Ada Okafor","age":"young"}],"address":{"street":"8 Quarry Road","area":"suburb"}},"now":{"vehicles":[{"car":{"plate":"3HJD770","model":"Subaru Outback","body":"suv"},"cover":"full","driver":"Tom Okafor"},{"car":{"plate":"6BNC142","model":"Toyota Yaris","body":"compact"},"cover":"liability","driver":"Ada Okafor"},{"car":{"plate":"8ZMX005","model":"Mazda MX-5","body":"sports"},"cover":"collision","driver":"Ada Okafor"}],"drivers":[{"name":"Tom Okafor","age":"adult"},{"name":"Ada Okafor","age":"young"}],"address":{"street":"8 Quarry Road","area":"suburb"}},"old_price":75730,"new_price":75730},{"from":246,"until":365,"was":{"vehicles":[{"car":{"plate":"3HJD770","model":"Subaru Outback","body":"suv"},"cover":"full","driver":"Tom Okafor"},{"car":{"plate":"6BNC142","model":"Toyota Yaris","body":"compact"},"cover":"liability","driver":"Ada Okafor"},{"car":{"plate":"8ZMX005","model":"Mazda MX-5","body":"sports"},"cover":"collision","driver":"Ada Okafor"}],"drivers":[{"name":"Tom Okafor","age":"adult"},{"name":"Ada Okafor","age":"young"}],"address":{"street":"8 Quarry Road","area":"suburb"}},"now":{"vehicles":[{"car":{"plate":"3HJD770","model":"Subaru Outback","body":"suv"},"cover":"full","driver":"Tom Okafor"},{"car":{"plate":"6BNC142","model":"Toyota Yaris","body":"compact"},"cover":"full","driver":"Ada Okafor"},{"car":{"plate":"8ZMX005","model":"Mazda MX-5","body":"sports"},"cover":"full","driver":"Ada Okafor"}],"drivers":[{"name":"Tom Okafor","age":"adult"},{"name":"Ada Okafor","age":"young"}],"address":{"street":"8 Quarry Road","area":"suburb"}},"old_price":160928,"new_price":202711}],"charges":[{"day":0,"was":137200,"now":137200},{"amendment":1,"day":29,"was":93159,"now":93159},{"amendment":2,"day":190,"was":122356,"now":122356},{"amendment":3,"day":246,"now":41783}],"old_total":352715,"new_total":394498},{"amendment":4,"day":150,"reason":"","changes":[{"add_vehicle":{"car":{"plate":"8ZMX005","model":"Mazda MX-5","body":"sedan"},"cover":"collision","driver":"Ada Okafor"}}],"later":[{"entry":{"amendment":2,"day":190,"written":{"add_vehicle":{"car":{"plate":"8ZMX005","model":"Mazda MX-5","body":"sports"},"cover":"collision","driver":"Ada Okafor"}}},"conflict":{"change":{"add_vehicle":{"car":{"plate":"8ZMX005","model":"Mazda MX-5","body":"sports"},"cover":"collision","driver":"Ada Okafor"}},"problem":{"car_listed":{"plate":"8ZMX005","model":"Mazda MX-5","body":"sports"}},"choices":["withdraw"],"decision":"withdraw"},"is_absorbed":false},{"entry":{"amendment":3,"day":246,"written":{"set_cover":[{"plate":"6BNC142","model":"Toyota Yaris","body":"compact"},"liability","full"]}},"is_absorbed":false},{"entry":{"amendment":3,"day":246,"written":{"set_cover":[{"plate":"8ZMX005","model":"Mazda MX-5","body":"sports"},"collision","full"]}},"is_absorbed":false}],"stretches":[{"from":0,"until":29,"was":{"vehicles":[{"car":{"plate":"3HJD770","model":"Subaru Outback","body":"suv"},"cover":"full","driver":"Tom Okafor"}],"drivers":[{"name":"Tom Okafor","age":"adult"}],"address":{"street":"8 Quarry Road","area":"suburb"}},"now":{"vehicles":[{"car":{"plate":"3HJD770","model":"Subaru Outback","body":"suv"},"cover":"full","driver":"Tom Okafor"}],"drivers":[{"name":"Tom Okafor","age":"adult"}],"address":{"street":"8 Quarry Road","area":"suburb"}},"old_price":10900,"new_price":10900},{"from":29,"until":150,"was":{"vehicles":[{"car":{"plate":"3HJD770","model":"Subaru Outback","body":"suv"},"cover":"full","driver":"Tom Okafor"},{"car":{"plate":"6BNC142","model":"Toyota Yaris","body":"compact"},"cover":"liability","driver":"Ada Okafor"}],"drivers":[{"name":"Tom Okafor","age":"adult"},{"name":"Ada Okafor","age":"young"}],"address":{"street":"8 Quarry Road","area":"suburb"}},"now":{"vehicles":[{"car":{"plate":"3HJD770","model":"Subaru Outback","body":"suv"},"cover":"full","driver":"Tom Okafor"},{"car":{"plate":"6BNC142","model":"Toyota Yaris","body":"compact"},"cover":"liability","driver":"Ada Okafor"}],"drivers":[{"name":"Tom Okafor","age":"adult"},{"name":"Ada Okafor","age":"young"}],"address":{"street":"8 Quarry Road","area":"suburb"}},"old_price":79031,"new_price":79031},{"from":150,"until":190,"was":{"vehicles":[{"car":{"plate":"3HJD770","model":"Subaru Outback","body":"suv"},"cover":"full","driver":"Tom Okafor"},{"car":{"plate":"6BNC142","model":"Toyota Yaris","body":"compact"},"cover":"liability","driver":"Ada Okafor"}],"drivers":[{"name":"Tom Okafor","age":"adult"},{"name":"Ada Okafor","age":"young"}],"address":{"street":"8 Quarry Road","area":"suburb"}},"now":{"vehicles":[{"car":{"plate":"3HJD770","model":"Subaru Outback","body":"suv"},"cover":"full","driver":"Tom Okafor"},{"car":{"plate":"6BNC142","model":"Toyota Yaris","body":"compact"},"cover":"liability","driver":"Ada Okafor"},{"car":{"plate":"8ZMX005","model":"Mazda MX-5","body":"sedan"},"cover":"collision","driver":"Ada Okafor"}],"drivers":[{"name":"Tom Okafor","age":"adult"},{"name":"Ada Okafor","age":"young"}],"address":{"street":"8 Quarry Road","area":"suburb"}},"old_price":26126,"new_price":41380},{"from":190,"until":246,"was":{"vehicles":[{"car":{"plate":"3HJD770","model":"Subaru Outback","body":"suv"},"cover":"full","driver":"Tom Okafor"},{"car":{"plate":"6BNC142","model":"Toyota Yaris","body":"compact"},"cover":"liability","driver":"Ada Okafor"},{"car":{"plate":"8ZMX005","model":"Mazda MX-5","body":"sports"},"cover":"collision","driver":"Ada Okafor"}],"drivers":[{"name":"Tom Okafor","age":"adult"},{"name":"Ada Okafor","age":"young"}],"address":{"street":"8 Quarry Road","area":"suburb"}},"now":{"vehicles":[{"car":{"plate":"3HJD770","model":"Subaru Outback","body":"suv"},"cover":"full","driver":"Tom Okafor"},{"car":{"plate":"6BNC142","model":"Toyota Yaris","body":"compact"},"cover":"liability","driver":"Ada Okafor"},{"car":{"plate":"8ZMX005","model":"Mazda MX-5","body":"sedan"},"cover":"collision","driver":"Ada Okafor"}],"drivers":[{"name":"Tom Okafor","age":"adult"},{"name":"Ada Okafor","age":"young"}],"address":{"street":"8 Quarry Road","area":"suburb"}},"old_price":75730,"new_price":57934},{"from":246,"until":365,"was":{"vehicles":[{"car":{"plate":"3HJD770","model":"Subaru Outback","body":"suv"},"cover":"full","driver":"Tom Okafor"},{"car":{"plate":"6BNC142","model":"Toyota Yaris","body":"compact"},"cover":"full","driver":"Ada Okafor"},{"car":{"plate":"8ZMX005","model":"Mazda MX-5","body":"sports"},"cover":"full","driver":"Ada Okafor"}],"drivers":[{"name":"Tom Okafor","age":"adult"},{"name":"Ada Okafor","age":"young"}],"address":{"street":"8 Quarry Road","area":"suburb"}},"now":{"vehicles":[{"car":{"plate":"3HJD770","model":"Subaru Outback","body":"suv"},"cover":"full","driver":"Tom Okafor"},{"car":{"plate":"6BNC142","model":"Toyota Yaris","body":"compact"},"cover":"full","driver":"Ada Okafor"},{"car":{"plate":"8ZMX005","model":"Mazda MX-5","body":"sedan"},"cover":"full","driver":"Ada Okafor"}],"drivers":[{"name":"Tom Okafor","age":"adult"},{"name":"Ada Okafor","age":"young"}],"address":{"street":"8 Quarry Road","area":"suburb"}},"old_price":202711,"new_price":155763}],"charges":[{"day":0,"was":137200,"now":137200},{"amendment":1,"day":29,"was":93159,"now":93159},{"amendment":4,"day":150,"now":81994},{"amendment":2,"day":190,"was":122356,"now":0},{"amendment":3,"day":246,"was":41783,"now":32655}],"old_total":394498,"new_total":345008}]},"draft":{"reason":"","changes":[],"rulings":[]}}]}