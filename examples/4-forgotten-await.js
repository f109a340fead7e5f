async function save(order) {
  await failingRequest(order, 20)
  console.log("saved", order)
}

try {
  save("order 7")
  console.log("all done")
} catch (error) {
  console.log("caught", error.message)
}
