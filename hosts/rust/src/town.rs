//! Makes up deliveries, in place of a real job's database.

pub struct Delivery {
    pub zone: &'static str,
    pub km: f64,
    /// This is absent if the courier never confirmed the delivery.
    pub minutes: Option<f64>,
}

pub struct Conditions {
    pub rural_share: f64,
    pub city_delay: f64,
    pub unconfirmed_share: f64,
}

pub struct Town {
    random_state: u64,
}

impl Town {
    pub fn new(seed: u64) -> Town {
        Town { random_state: seed }
    }

    pub fn deliver(&mut self, conditions: &Conditions) -> Delivery {
        let (zone, km, surprise) = if self.between(0.0, 1.0) < conditions.rural_share {
            ("rural", self.between(8.0, 25.0), self.between(-16.0, 16.0))
        } else {
            let surprise = conditions.city_delay + self.between(-4.0, 4.0);
            ("city", self.between(1.0, 6.0), surprise)
        };
        let is_confirmed = self.between(0.0, 1.0) >= conditions.unconfirmed_share;
        let minutes = is_confirmed.then_some(12.0 + 2.5 * km + surprise);
        Delivery { zone, km, minutes }
    }

    fn between(&mut self, low: f64, high: f64) -> f64 {
        // This is Knuth's linear congruential generator, whose high bits are the good ones.
        self.random_state = self
            .random_state
            .wrapping_mul(6364136223846793005)
            .wrapping_add(1442695040888963407);
        low + (high - low) * (self.random_state >> 11) as f64 / (1u64 << 53) as f64
    }
}
