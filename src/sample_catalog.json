{
  "agency": "Sample agency (made-up figures)",
  "items": [
    { "name": "Soap", "unit": "bars", "grams": 225, "allowance": 2, "per": "person", "every_days": 30 },
    { "name": "Water tablets", "unit": "strips", "grams": 5, "allowance": 1, "per": "household", "every_days": 5 },
    { "name": "Sanitary pads", "unit": "packets", "grams": 120, "allowance": 3, "per": "household", "every_days": 30 },
    { "name": "Blankets", "unit": "pieces", "grams": 1500, "allowance": 1, "per": "person" },
    { "name": "Sleeping mats", "unit": "pieces", "grams": 800, "allowance": 2, "per": "household" },
    { "name": "Tarpaulins", "unit": "sheets", "grams": 4200, "allowance": 1, "per": "household" },
    { "name": "Jerrycans", "unit": "cans", "grams": 180, "allowance": 2, "per": "household" },
    { "name": "Buckets", "unit": "pieces", "grams": 750, "allowance": 1, "per": "household" }
  ],
  "packs": [
    {
      "name": "Family kit", "grams": 14700, "stock": 150,
      "contents": { "Soap": 6, "Blankets": 4, "Sleeping mats": 2, "Tarpaulins": 1, "Jerrycans": 2, "Buckets": 1 }
    },
    {
      "name": "Hygiene kit", "grams": 4100, "stock": 300,
      "contents": { "Soap": 12, "Sanitary pads": 4, "Buckets": 1 }
    },
    {
      "name": "Water kit", "grams": 6200, "stock": 60,
      "contents": { "Water tablets": 60, "Jerrycans": 10, "Buckets": 5 }
    },
    {
      "name": "Shelter kit", "grams": 27400, "stock": 80,
      "contents": { "Blankets": 10, "Sleeping mats": 4, "Tarpaulins": 2 }
    },
    { "name": "Soap carton, large", "grams": 22900, "stock": 20, "contents": { "Soap": 96 } },
    { "name": "Soap carton, small", "grams": 5900, "stock": 30, "contents": { "Soap": 24 } },
    { "name": "Tablet carton", "grams": 2900, "stock": 12, "contents": { "Water tablets": 500 } },
    { "name": "Pad carton", "grams": 6400, "stock": 25, "contents": { "Sanitary pads": 48 } },
    { "name": "Blanket carton", "grams": 19200, "stock": 50, "contents": { "Blankets": 12 } },
    { "name": "Mat carton", "grams": 21000, "stock": 16, "contents": { "Sleeping mats": 25 } },
    { "name": "Tarpaulin carton", "grams": 22000, "stock": 24, "contents": { "Tarpaulins": 5 } },
    { "name": "Jerrycan carton", "grams": 10200, "stock": 10, "contents": { "Jerrycans": 50 } },
    { "name": "Bucket carton", "grams": 16400, "stock": 10, "contents": { "Buckets": 20 } }
  ]
}
