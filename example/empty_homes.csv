register,apartment,district,rooms,step_free,rent,empty_from
municipal,E1,9,3,no,700.00,2026-12-01
