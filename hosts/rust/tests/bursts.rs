//! How often bursts amid noise are reported. These take too many cases for a test in Stet.

use stet_drift::{Detector, Settings};

/// Knuth's linear congruential generator, whose high bits are the good ones.
struct Rng(u64);

impl Rng {
    fn float(&mut self) -> f64 {
        self.0 = self
            .0
            .wrapping_mul(6364136223846793005)
            .wrapping_add(1442695040888963407);
        (self.0 >> 11) as f64 / (1u64 << 53) as f64
    }
}

/// Each run is a count of exponentially distributed errors, and their mean.
fn gives_notice(runs: &[(usize, f64)], rng: &mut Rng) -> bool {
    let mut detector = Detector::new(&Settings::with_defaults(60.0)).unwrap();
    let mut has_notice = false;
    for &(count, mean) in runs {
        for _ in 0..count {
            let error = -mean * (1.0 - rng.float()).ln();
            has_notice |= detector.push(0.0, Some(error), "city").unwrap().is_some();
        }
    }
    has_notice
}

#[test]
fn a_noisy_daily_rush_is_seldom_reported() {
    let (month, mut rng) = ([(900, 4.0), (100, 16.0)].repeat(30), Rng(1));
    let reported = (0..100).filter(|_| gives_notice(&month, &mut rng)).count();
    assert!(reported <= 10, "{reported} of 100 streams gave a notice");
}

#[test]
fn two_noisy_daily_rushes_are_seldom_reported() {
    let day = [(700, 2.0), (100, 20.0), (200, 2.0), (60, 20.0)];
    let (season, mut rng) = (day.repeat(90), Rng(1));
    let reported = (0..100).filter(|_| gives_notice(&season, &mut rng)).count();
    assert!(reported <= 10, "{reported} of 100 streams gave a notice");
}

#[test]
fn a_lone_burst_amid_noise_is_seldom_reported() {
    let mut rng = Rng(1);
    let reported = (0..12_000)
        .filter(|stream| {
            let (lead, burst) = (400 + stream / 10, [0.5, 8.0, 16.0][stream % 3]);
            gives_notice(&[(lead, 4.0), (100, burst), (2500, 4.0)], &mut rng)
        })
        .count();

    // That's how many of these streams gave a notice at commit dadc91d.
    assert!(reported <= 31, "{reported} streams gave a notice");
}
