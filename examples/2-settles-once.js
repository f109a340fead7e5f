const payment = new Promise((resolve, reject) => {
  console.log("charging")
  setTimeout(() => {
    reject(new Error("timed out"))
    console.log("gave up")
  }, 100)
  setTimeout(() => {
    resolve("paid")
    console.log("bank answered")
  }, 100)
})

payment.then(result => console.log(result), error => console.log(error.message))
console.log("waiting")
