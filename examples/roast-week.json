{
  "name": "Roast week",
  "dinners": [
    {
      "name": "Roast",
      "night": "monday",
      "sets_aside": [{"food": "chicken", "grams": 500}]
    },
    {
      "name": "Soup",
      "night": "tuesday",
      "takes": [{"food": "chicken", "from": "Roast", "grams": 400}],
      "sets_aside": [{"food": "broth", "grams": 900}]
    },
    {
      "name": "Risotto",
      "night": "thursday",
      "takes": [{"food": "broth", "from": "Soup", "grams": 750}]
    }
  ]
}
