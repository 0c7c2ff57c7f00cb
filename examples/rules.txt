# Every purchase is answered within this time.
deadline 200ms

# This is the answer when time is up and a missing fact could still change it.
fallback review

decline "Hourly limit"  if spend 1h > 1500
decline "Daily limit"   if spend 1d > 3000
decline "Spree"         if spend 1h > 500 and towns 1h >= 3
decline "Card testing"  if purchases 2m > 3 and device.cards >= 10
decline "Bad merchant"  if amount > 100 and merchant.risk >= 90

review "Two towns"      if towns 10m >= 2
review "Risky merchant" if amount > 50 and merchant.risk >= 70
review "All new"        if amount > 200 and device.age < 2 and merchant.age < 30
