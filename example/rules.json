{
  "max_ring_size": 4,
  "min_tenancy_months": 24,
  "max_arrears": 0,
  "max_people_per_room": 2,
  "max_spare_rooms": 1,
  "consent_days": 14,
  "notice_days": 60,
  "pause_days": 180
}
