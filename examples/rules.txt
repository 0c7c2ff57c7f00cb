# Every purchase is answered within this time.
deadline 200ms

# This is the answer when time is up and a missing fact could still change it.
fallback review

decline "Hourly limit"  score 40 if spend 1h > 1500
decline "Daily limit"   score 30 if spend 1d > 3000
decline "Spree"         score 80 if spend 1h > 500 and towns 1h >= 3
decline "Card testing"  score 70 if purchases 2m > 3 and device.cards >= 10
decline "Bad merchant"  score 40 if amount > 100 and merchant.risk >= 90

review "Two towns"      score 30 if towns 10m >= 2
review "Risky merchant" score 20 if amount > 50 and merchant.risk >= 70
review "All new"        score 60 if amount > 200 and device.age < 2 and merchant.age < 30
