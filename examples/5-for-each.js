const cities = [["Karachi", 300], ["Lahore", 100], ["Quetta", 200]]

cities.forEach(async ([city, ms]) => {
  console.log(await request(city, ms))
})
console.log("loaded")
