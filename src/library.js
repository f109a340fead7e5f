// The built-in functions that are written in the exercise language, by the names that exercises use.
// They follow the steps of the JavaScript standard, so they take as many turns as the real ones.
// A method gets its receiver as its first argument.
({
  "new TypeError": message => {
    const error = new Error(message)
    error.name = "TypeError"
    return error
  },

  "new Promise": executor => {
    if (typeof executor !== "function") throw new TypeError("a new promise needs a function")
    const made = Promise.withResolvers()
    try {
      executor(made.resolve, made.reject)
    } catch (reason) {
      made.reject(reason)
    }
    return made.promise
  },

  "Promise.prototype.finally": (promise, callback) => {
    if (typeof callback !== "function") return promise.then()
    return promise.then(
      value => Promise.resolve(callback()).then(() => value),
      reason => Promise.resolve(callback()).then(() => { throw reason }),
    )
  },

  sleep: ms => new Promise(resolve => setTimeout(resolve, ms)),

  request: (name, ms, reply) => new Promise(resolve => {
    setTimeout(resolve, ms, reply === undefined ? name : reply)
  }),

  failingRequest: (name, ms) => new Promise((resolve, reject) => {
    setTimeout(reject, ms, new Error(`${name} failed`))
  }),
})
