ShippingError: No rates for parcel 5521
    at quoteParcel (/srv/shop/src/shipping/quotes.js:48:11)
    at process.processTicksAndRejections (node:internal/process/task_queues:105:5)
    at async Promise.all (index 1)
    at async Object.listQuotes (/srv/shop/src/routes/shipping.js:19:18) {
  status: 502,
  [cause]: CarrierError: Northpost's reply couldn't be read
      at Northpost.rates (/srv/shop/src/shipping/northpost.js:73:13)
      at process.processTicksAndRejections (node:internal/process/task_queues:105:5)
      at async RetryOperation._fn (/srv/shop/node_modules/p-retry/index.js:50:12) {
    carrier: 'northpost',
    [cause]: Error: [DecimalError] Invalid argument: 12,40
        at parseOther (/srv/shop/node_modules/decimal.js/decimal.js:3628:13)
        at new Decimal (/srv/shop/node_modules/decimal.js/decimal.js:4388:55)
        at P.plus (/srv/shop/node_modules/decimal.js/decimal.js:1525:9)
        at /srv/shop/src/shipping/prices.js:14:43
        at Array.reduce (<anonymous>)
        at totalCharges (/srv/shop/src/shipping/prices.js:14:18)
        at Northpost.rates (/srv/shop/src/shipping/northpost.js:71:14)
        at process.processTicksAndRejections (node:internal/process/task_queues:105:5)
        at async RetryOperation._fn (/srv/shop/node_modules/p-retry/index.js:50:12)
  }
}
