a4ae51f8f5fef411f42cbbf733fc694e9dc18a5bf987d7e7badec7bbbf1cdbf8
{"name":"Alder County General Election"}
