{
  "date": "2027-01-08",
  "grid_limit_kw": 2500,
  "forecast": [
    {
      "demand_kw": 1850,
      "solar_kw": 0,
      "price": 0.0720
    },
    {
      "demand_kw": 1780,
      "solar_kw": 0,
      "price": 0.0680
    },
    {
      "demand_kw": 1740,
      "solar_kw": 0,
      "price": 0.0650
    },
    {
      "demand_kw": 1720,
      "solar_kw": 0,
      "price": 0.0650
    },
    {
      "demand_kw": 1760,
      "solar_kw": 0,
      "price": 0.0680
    },
    {
      "demand_kw": 1900,
      "solar_kw": 0,
      "price": 0.0790
    },
    {
      "demand_kw": 2300,
      "solar_kw": 0,
      "price": 0.1100
    },
    {
      "demand_kw": 2850,
      "solar_kw": 20,
      "price": 0.1600
    },
    {
      "demand_kw": 3400,
      "solar_kw": 140,
      "price": 0.1900
    },
    {
      "demand_kw": 3750,
      "solar_kw": 380,
      "price": 0.1700
    },
    {
      "demand_kw": 3900,
      "solar_kw": 620,
      "price": 0.1500
    },
    {
      "demand_kw": 3980,
      "solar_kw": 790,
      "price": 0.1400
    },
    {
      "demand_kw": 4020,
      "solar_kw": 850,
      "price": 0.1350
    },
    {
      "demand_kw": 4000,
      "solar_kw": 800,
      "price": 0.1350
    },
    {
      "demand_kw": 3950,
      "solar_kw": 640,
      "price": 0.1500
    },
    {
      "demand_kw": 3880,
      "solar_kw": 400,
      "price": 0.1800
    },
    {
      "demand_kw": 3900,
      "solar_kw": 150,
      "price": 0.2600
    },
    {
      "demand_kw": 4150,
      "solar_kw": 10,
      "price": 0.3400
    },
    {
      "demand_kw": 4050,
      "solar_kw": 0,
      "price": 0.3300
    },
    {
      "demand_kw": 3600,
      "solar_kw": 0,
      "price": 0.2400
    },
    {
      "demand_kw": 3100,
      "solar_kw": 0,
      "price": 0.1700
    },
    {
      "demand_kw": 2700,
      "solar_kw": 0,
      "price": 0.1300
    },
    {
      "demand_kw": 2300,
      "solar_kw": 0,
      "price": 0.1000
    },
    {
      "demand_kw": 2000,
      "solar_kw": 0,
      "price": 0.0800
    }
  ],
  "generators": [
    {
      "name": "CHP engine",
      "min_kw": 800,
      "max_kw": 2000,
      "running_cost": 0.0850,
      "start_cost": 180.00,
      "min_hours_on": 6,
      "min_hours_off": 4,
      "carried": {
        "is_on": true,
        "hours": 30
      },
      "is_on": [
        true,
        true,
        true,
        true,
        true,
        true,
        true,
        true,
        true,
        true,
        true,
        true,
        true,
        true,
        true,
        true,
        true,
        true,
        true,
        true,
        true,
        true,
        true,
        true
      ]
    },
    {
      "name": "Gas turbine",
      "min_kw": 500,
      "max_kw": 1400,
      "running_cost": 0.1250,
      "start_cost": 260.00,
      "min_hours_on": 4,
      "min_hours_off": 3,
      "carried": {
        "is_on": false,
        "hours": 2
      },
      "is_on": [
        false,
        false,
        false,
        false,
        false,
        false,
        true,
        true,
        true,
        true,
        true,
        true,
        true,
        true,
        true,
        true,
        true,
        true,
        true,
        true,
        true,
        true,
        true,
        false
      ]
    },
    {
      "name": "Diesel A",
      "min_kw": 200,
      "max_kw": 800,
      "running_cost": 0.2900,
      "start_cost": 40.00,
      "min_hours_on": 2,
      "min_hours_off": 1,
      "carried": {
        "is_on": false,
        "hours": 70
      },
      "is_on": [
        false,
        false,
        false,
        false,
        false,
        false,
        false,
        false,
        false,
        false,
        false,
        false,
        false,
        false,
        false,
        false,
        false,
        false,
        false,
        false,
        false,
        false,
        false,
        false
      ]
    },
    {
      "name": "Diesel B",
      "min_kw": 200,
      "max_kw": 800,
      "running_cost": 0.3100,
      "start_cost": 40.00,
      "min_hours_on": 2,
      "min_hours_off": 1,
      "carried": {
        "is_on": false,
        "hours": 200
      },
      "is_on": [
        false,
        false,
        false,
        false,
        false,
        false,
        false,
        false,
        false,
        false,
        false,
        false,
        false,
        false,
        false,
        false,
        false,
        false,
        false,
        false,
        false,
        false,
        false,
        false
      ]
    }
  ]
}
