let balance = 1000

async function withdraw(name, amount) {
  const seen = balance
  console.log(`${name} sees ${seen}`)
  await request("/approve", 50)
  balance = seen - amount
}

await Promise.all([withdraw("Ayesha", 300), withdraw("Bilal", 200)])
console.log(`balance is ${balance}`)
