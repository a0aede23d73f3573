{
  "household_sizes": [1, 4, 7],
  "rules": {"min_shops": 3, "unit_mistake_factor": 4, "max_borrow_km": 50, "max_borrowed_percent": 25},
  "basket": [
    {"name": "bread", "also_called": ["Bread (pita)"], "priced_per": "1 kg", "per_person": "7.5 kg"},
    {
      "name": "rice", "also_called": ["Rice (medium grain)"], "priced_per": "1 kg", "per_person": "3 kg",
      "plausible_fils": {"min": 400, "max": 6000}
    },
    {"name": "lentils", "priced_per": "1 kg", "per_person": "1.2 kg"},
    {"name": "oil", "also_called": ["Oil (vegetable)"], "priced_per": "1 l", "per_person": "990 ml"},
    {"name": "eggs", "priced_per": "30 pieces", "per_person": "12 pieces"},
    {"name": "chicken", "priced_per": "1 kg", "per_person": "900 g"},
    {"name": "soap", "priced_per": "100 g", "per_person": "250 g", "per_household": "200 g"},
    {"name": "cooking gas", "priced_per": "12.5 kg", "per_household": "12.5 kg"}
  ],
  "districts": [
    {
      "name": "Irbid", "households": 9000,
      "markets": [{"name": "Irbid Center", "also_called": ["Irbid City"]}, {"name": "Huwwara"}]
    },
    {
      "name": "Ramtha", "households": 3500,
      "markets": [{"name": "Ramtha"}], "nearby": [{"market": "Huwwara", "km": 12}]
    },
    {
      "name": "Mafraq", "households": 6000,
      "markets": [{"name": "Mafraq"}],
      "nearby": [{"market": "Ramtha", "km": 35}, {"market": "Huwwara", "km": 42}]
    },
    {
      "name": "North Badia", "households": 1200,
      "markets": [{"name": "Sabha"}], "nearby": [{"market": "Mafraq", "km": 32}]
    },
    {
      "name": "Ruwaished", "households": 300,
      "markets": [{"name": "Ruwaished"}], "nearby": [{"market": "Sabha", "km": 180}]
    }
  ],
  "same_shops": [
    {"own": "Ramtha-0", "partner": "P-Ramtha-0"},
    {"own": "Mafraq-0", "partner": "P-Mafraq-0", "market": "Mafraq"}
  ]
}
