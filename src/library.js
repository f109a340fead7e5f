// The built-in functions that are written in the exercise language, by the names that exercises use.
// They follow the steps of the JavaScript standard, so they take as many turns as the real ones.
// A method gets its receiver as its first argument.
({
  "new TypeError": (message, options) => {
    const error = new Error(message, options)
    error.name = "TypeError"
    return error
  },

  "new Promise": executor => {
    if (typeof executor !== "function") throw new TypeError("a new promise needs a function")
    const made = Promise.withResolvers()
    try {
      Promise.runExecutor(executor, made.resolve, made.reject)
    } catch (reason) {
      made.reject(reason)
    }
    return made.promise
  },

  "Promise.prototype.finally": (promise, callback) => {
    if (typeof callback !== "function") return promise.then()
    return promise.then(
      value => Promise.resolve(callback()).then(() => value),
      () => Promise.resolve(callback()).then(() => Promise.rethrow(promise)),
    )
  },

  "Promise.all": items => new Promise((resolve, reject) => {
    const values = []
    let left = 0
    for (const item of items) {
      const index = values.push(undefined) - 1
      left++
      Promise.resolve(item).then(value => {
        values[index] = value
        if (--left === 0) resolve(values)
      }, reject)
    }
    if (left === 0) resolve(values)
  }),

  "Promise.allSettled": items => new Promise(resolve => {
    const results = []
    let left = 0
    for (const item of items) {
      const index = results.push(undefined) - 1
      const record = result => {
        results[index] = result
        if (--left === 0) resolve(results)
      }
      left++
      Promise.resolve(item).then(
        value => record({ status: "fulfilled", value }),
        reason => record({ status: "rejected", reason }),
      )
    }
    if (left === 0) resolve(results)
  }),

  "Promise.any": items => new Promise((resolve, reject) => {
    const failure = new Error("All promises were rejected")
    failure.name = "AggregateError"
    failure.errors = []
    let left = 0
    for (const item of items) {
      const index = failure.errors.push(undefined) - 1
      left++
      Promise.resolve(item).then(resolve, reason => {
        failure.errors[index] = reason
        if (--left === 0) reject(failure)
      })
    }
    if (left === 0) reject(failure)
  }),

  "Promise.race": items => new Promise((resolve, reject) => {
    for (const item of items) Promise.resolve(item).then(resolve, reject)
  }),

  // These leave out any items that the callback adds. A callback that isn't a function is called
  // at once, so that they throw even if there are no items.
  "Array.prototype.forEach": (items, callback) => {
    if (typeof callback !== "function") callback()
    const length = items.length
    for (var i = 0; i < length && i < items.length; i++) callback(items[i], i, items)
  },

  "Array.prototype.map": (items, callback) => {
    if (typeof callback !== "function") callback()
    const results = [], length = items.length
    items.forEach((item, index) => results.push(callback(item, index, items)))
    // Items that the callback removed would be gaps, and this has them refused like any other.
    if (results.length < length) results[length] = undefined
    return results
  },

  "Array.prototype.filter": (items, callback) => {
    if (typeof callback !== "function") callback()
    const kept = []
    items.forEach((item, index) => { if (callback(item, index, items)) kept.push(item) })
    return kept
  },

  sleep: ms => new Promise(resolve => setTimeout(resolve, ms)),

  request: (name, ms, reply) => new Promise(resolve => {
    setTimeout(resolve, ms, reply === undefined ? name : reply)
  }),

  failingRequest: (name, ms) => new Promise((resolve, reject) => {
    setTimeout(reject, ms, new Error(`${name} failed`))
  }),
})
