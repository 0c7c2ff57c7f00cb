// Makes up purchases: mostly everyday ones, and now and then a kind of fraud. The merchants and
// devices that stand out are those in examples/facts.csv.
import random { Rng }
import ./money { Amount }
import ./purchases { Purchase }

const first_moment = Moment.from_seconds(1_799_481_600)  // 2027-01-09T08:00:00Z
const card_count = 2000
const resend_chance = 0.02

const towns: List<Text> = ["Ashby", "Brill", "Colne", "Deal", "Eton", "Frome", "Goole"]
const shops: List<Text> = ["bakery", "bookshop", "cafe", "fuel", "grocer", "hardware", "pharmacy"]
const dubious_shops: List<Text> = ["coin-swap", "gift-card-hut", "offshore-games"]

// A story is one or more purchases on one card.
table Story     | weight: F64 {
  everyday      | 970.0
  dubious_shop  | 12.0
  new_device    | 4.0
  spree         | 5.0
  split_payment | 4.0
  card_testing  | 5.0
}

// An endless stream, which is the same for the same seed.
pub type Stream {
  rng: Rng,
  now: Moment = first_moment,
  made: Int = 0,
  ready: Deque<Purchase> = Deque(),
}

pub fn Stream.new(seed: Int) -> Stream { Stream { rng: random.new(seed) } }

pub fn Stream.next_purchase(edit self) -> Purchase {
  if @ready.is_empty() { @tell_story() }
  @ready.pop_front() else panic("every story has a purchase")
}

fn Stream.tell_story(edit self) {
  @now += 1s * @rng.between(1, 30)
  card = @rng.below(card_count)
  home = towns[card % towns.size]
  shop = shops[@rng.below(shops.size)]
  till = "{shop}-{home.lower_ascii()}"
  usual = Purchase {
    id: "unnumbered",
    card: "card-{card.zero_pad(4)}",
    at: @now,
    amount: @dollars(2, 70),
    town: home,
    merchant: shop,
    device: till,
  }

  story = @rng.weighted(Story.all.map(each_story => each_story.weight))
    else panic("the weights are positive")
  match Story.all[story] {
    :everyday => @add(usual)
    :dubious_shop => {
      merchant = dubious_shops[@rng.below(dubious_shops.size)]
      @add(Purchase { ..usual, amount: @dollars(20, 400), merchant, device: "phone-{card}" })
    }
    :new_device => @add(Purchase {
      ..usual,
      amount: @dollars(150, 900),
      merchant: "pop-up-gadgets",
      device: "new-laptop",
    })
    :spree => for stop, town in @rng.sample(towns, 4) {
      @add(Purchase { ..usual, at: usual.at + 4m * stop, amount: @dollars(120, 350), town })
    }
    :split_payment => for _ in 0..5 { @add(Purchase { ..usual, amount: 480 }) }
    :card_testing => for attempt in 0..6 {
      @add(Purchase { ..usual, at: usual.at + 5s * attempt, amount: 1, device: "bot-farm" })
    }
  }
}

fn Stream.dollars(edit self, low: Int, high: Int) -> Amount {
  Amount.units(@rng.between(low * 100, high * 100))
}

fn Stream.add(edit self, purchase: Purchase) {
  @made += 1
  numbered = Purchase { ..purchase, id: "p{@made}" }
  if @rng.chance(resend_chance) { @ready.push_back(numbered) }
  @ready.push_back(numbered)
}
