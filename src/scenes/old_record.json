{"rings": [
{"number": 1, "key": "key1", "swap": {"members": [{"household": "a1", "home": {"address": {"register": "municipal", "apartment": "M1"}, "district": 1, "rooms": 2, "is_step_free": false, "rent": 500}, "needs": {"min_rooms": 2, "max_rooms": 2, "step_free": false, "max_rent": 600, "districts": [2]}}, {"household": "b1", "home": {"address": {"register": "cooperative", "apartment": "C1"}, "district": 2, "rooms": 2, "is_step_free": false, "rent": 500}, "needs": {"min_rooms": 2, "max_rooms": 2, "step_free": false, "max_rent": 600, "districts": [1]}}]}, "schedule": {"proposed": "2027-01-05", "deadline": "2030-01-22", "moving_day": "2030-04-01"}, "stage": "complete", "consents": ["given", "given"], "reservations": [{"attempt": 1, "standing": "confirmed"}, {"attempt": 1, "standing": "confirmed"}]},
{"number": 2, "key": "key2", "swap": {"members": [{"household": "a2", "home": {"address": {"register": "municipal", "apartment": "M2"}, "district": 1, "rooms": 2, "is_step_free": false, "rent": 500}, "needs": {"min_rooms": 2, "max_rooms": 2, "step_free": false, "max_rent": 600, "districts": [2]}}, {"household": "b2", "home": {"address": {"register": "cooperative", "apartment": "C2"}, "district": 2, "rooms": 2, "is_step_free": false, "rent": 500}, "needs": {"min_rooms": 2, "max_rooms": 2, "step_free": false, "max_rent": 600, "districts": [1]}}]}, "schedule": {"proposed": "2027-01-05", "deadline": "2030-01-22", "moving_day": "2030-04-01"}, "stage": "decided", "consents": ["given", "given"], "reservations": [{"attempt": 1, "standing": "asked"}, {"attempt": 1, "standing": "asked"}]},
{"number": 3, "key": "key3", "swap": {"members": [{"household": "a3", "home": {"address": {"register": "municipal", "apartment": "M3"}, "district": 1, "rooms": 2, "is_step_free": false, "rent": 500}, "needs": {"min_rooms": 2, "max_rooms": 2, "step_free": false, "max_rent": 600, "districts": [2]}}, {"household": "b3", "home": {"address": {"register": "cooperative", "apartment": "C3"}, "district": 2, "rooms": 2, "is_step_free": false, "rent": 500}, "needs": {"min_rooms": 2, "max_rooms": 2, "step_free": false, "max_rent": 600, "districts": [1]}}]}, "schedule": {"proposed": "2026-12-01", "deadline": "2026-12-15", "moving_day": "2027-03-01"}, "stage": {"dissolved": {"overdue": ["a3", "b3"]}}, "consents": ["awaited", "awaited"], "reservations": [{"attempt": 1, "standing": "unasked"}, {"attempt": 1, "standing": "unasked"}]},
{"number": 4, "key": "key4", "swap": {"members": [{"household": "a4", "home": {"address": {"register": "municipal", "apartment": "M4"}, "district": 1, "rooms": 2, "is_step_free": false, "rent": 500}, "needs": {"min_rooms": 2, "max_rooms": 2, "step_free": false, "max_rent": 600, "districts": [2]}}, {"household": "b4", "home": {"address": {"register": "cooperative", "apartment": "C4"}, "district": 2, "rooms": 2, "is_step_free": false, "rent": 500}, "needs": {"min_rooms": 2, "max_rooms": 2, "step_free": false, "max_rent": 600, "districts": [1]}}]}, "schedule": {"proposed": "2027-01-05", "deadline": "2030-01-22", "moving_day": "2030-04-01"}, "stage": {"dissolved": {"ineligible": ["b4", "its arrears are over the limit"]}}, "consents": ["given", "given"], "reservations": [{"attempt": 1, "standing": "unasked"}, {"attempt": 1, "standing": "unasked"}]},
{"number": 5, "key": "key5", "swap": {"members": [{"household": "a5", "home": {"address": {"register": "municipal", "apartment": "M5"}, "district": 1, "rooms": 2, "is_step_free": false, "rent": 500}, "needs": {"min_rooms": 2, "max_rooms": 2, "step_free": false, "max_rent": 600, "districts": [2]}}, {"household": "b5", "home": {"address": {"register": "cooperative", "apartment": "C5"}, "district": 2, "rooms": 2, "is_step_free": false, "rent": 500}, "needs": {"min_rooms": 2, "max_rooms": 2, "step_free": false, "max_rent": 600, "districts": [1]}}]}, "schedule": {"proposed": "2027-01-05", "deadline": "2030-01-22", "moving_day": "2030-04-01"}, "stage": {"dissolved": {"refused": [{"register": "cooperative", "apartment": "C5"}, "sealed for repairs"]}}, "consents": ["given", "given"], "reservations": [{"attempt": 1, "standing": "released"}, {"attempt": 1, "standing": "released"}]},
{"number": 6, "key": "key6", "swap": {"members": [{"household": "a6", "home": {"address": {"register": "municipal", "apartment": "M6"}, "district": 1, "rooms": 2, "is_step_free": false, "rent": 500}, "needs": {"min_rooms": 2, "max_rooms": 2, "step_free": false, "max_rent": 600, "districts": [2]}}, {"household": "b6", "home": {"address": {"register": "cooperative", "apartment": "C6"}, "district": 2, "rooms": 2, "is_step_free": false, "rent": 500}, "needs": {"min_rooms": 2, "max_rooms": 2, "step_free": false, "max_rent": 600, "districts": [1]}}]}, "schedule": {"proposed": "2026-07-01", "deadline": "2026-07-15", "moving_day": "2026-10-01"}, "stage": {"dissolved": "moving_day_passed"}, "consents": ["given", "given"], "reservations": [{"attempt": 1, "standing": "released"}, {"attempt": 1, "standing": "released"}]},
{"number": 7, "key": "key7", "swap": {"members": [{"household": "a7", "home": {"address": {"register": "municipal", "apartment": "M7"}, "district": 1, "rooms": 2, "is_step_free": false, "rent": 500}, "needs": {"min_rooms": 2, "max_rooms": 2, "step_free": false, "max_rent": 600, "districts": [3]}}, {"household": "b7", "home": {"address": {"register": "cooperative", "apartment": "C7"}, "district": 2, "rooms": 2, "is_step_free": false, "rent": 500}, "needs": {"min_rooms": 2, "max_rooms": 2, "step_free": false, "max_rent": 600, "districts": [1]}}], "empty_home": {"address": {"register": "municipal", "apartment": "E7"}, "district": 3, "rooms": 2, "is_step_free": false, "rent": 500}}, "schedule": {"proposed": "2027-01-05", "deadline": "2030-01-22", "moving_day": "2030-04-01"}, "stage": {"dissolved": {"not_on_offer": {"register": "municipal", "apartment": "E7"}}}, "consents": ["given", "given"], "reservations": [{"attempt": 1, "standing": "unasked"}, {"attempt": 1, "standing": "unasked"}, {"attempt": 1, "standing": "unasked"}]},
{"number": 8, "key": "key8", "swap": {"members": [{"household": "a8", "home": {"address": {"register": "municipal", "apartment": "M8"}, "district": 1, "rooms": 2, "is_step_free": false, "rent": 500}, "needs": {"min_rooms": 2, "max_rooms": 2, "step_free": false, "max_rent": 600, "districts": [3]}}, {"household": "b8", "home": {"address": {"register": "cooperative", "apartment": "C8"}, "district": 2, "rooms": 2, "is_step_free": false, "rent": 500}, "needs": {"min_rooms": 2, "max_rooms": 2, "step_free": false, "max_rent": 600, "districts": [1]}}], "empty_home": {"address": {"register": "municipal", "apartment": "E8"}, "district": 3, "rooms": 2, "is_step_free": false, "rent": 500}}, "schedule": {"proposed": "2027-01-05", "deadline": "2030-01-22", "moving_day": "2030-04-01"}, "stage": "decided", "consents": ["given", "given"], "reservations": [{"attempt": 1, "standing": "confirmed"}, {"attempt": 1, "standing": "confirmed"}, {"attempt": 1, "standing": "asked"}]},
{"number": 9, "key": "key9", "swap": {"members": [{"household": "a9", "home": {"address": {"register": "municipal", "apartment": "M9"}, "district": 1, "rooms": 2, "is_step_free": false, "rent": 500}, "needs": {"min_rooms": 2, "max_rooms": 2, "step_free": false, "max_rent": 600, "districts": [2]}}, {"household": "b9", "home": {"address": {"register": "cooperative", "apartment": "C9"}, "district": 2, "rooms": 2, "is_step_free": false, "rent": 500}, "needs": {"min_rooms": 2, "max_rooms": 2, "step_free": false, "max_rent": 600, "districts": [1]}}]}, "schedule": {"proposed": "2027-01-05", "deadline": "2030-01-22", "moving_day": "2030-06-01"}, "stage": "reserving", "consents": ["given", "given"], "reservations": [{"attempt": 1, "standing": "asked"}, {"attempt": 1, "standing": "asked"}], "former_day": "2030-04-01"}
]}
