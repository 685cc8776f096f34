//! A job that keeps a small model of delivery times, and says when its errors change.

mod town;

use std::error::Error;
use stet_drift::{CategoryNotice, Detector, Notice, Notices, Settings, Side};
use town::{Conditions, Town};

const DELIVERIES_PER_SEASON: usize = 5000;

#[rustfmt::skip]
const SEASONS: [Conditions; 5] = [
    Conditions { rural_share: 0.2, city_delay: 0.0, unconfirmed_share: 0.05 },
    // More orders come from the country. The model is as good as it was.
    Conditions { rural_share: 0.6, city_delay: 0.0, unconfirmed_share: 0.05 },
    // Roadworks slow the city down. The model is now stale.
    Conditions { rural_share: 0.6, city_delay: 9.0, unconfirmed_share: 0.05 },
    // The couriers' app loses half of the confirmations. The errors are as they were.
    Conditions { rural_share: 0.6, city_delay: 9.0, unconfirmed_share: 0.5 },
    // The app is mended. The city gets slower still, but so few order there that the mean holds.
    Conditions { rural_share: 0.9, city_delay: 12.0, unconfirmed_share: 0.05 },
];

fn predict_minutes(km: f64) -> f64 {
    12.0 + 2.5 * km
}

fn watch(mut town: Town) -> Result<Vec<Notices>, Box<dyn Error>> {
    let mut detector = Detector::new(&Settings {
        max_watched: 10,
        decimal_places: 1,
        ..Settings::with_defaults(60.0)
    })?;
    let mut notices = Vec::new();
    for conditions in &SEASONS {
        for _ in 0..DELIVERIES_PER_SEASON {
            let delivery = town.deliver(conditions);
            let prediction = predict_minutes(delivery.km);
            let found = detector.push_and_watch(prediction, delivery.minutes, delivery.zone)?;
            if found.overall.is_some() || found.category.is_some() {
                notices.push(found);
            }
        }
    }
    Ok(notices)
}

fn print_notice(notice: &Notice) {
    println!(
        "Mean error changed by {} minutes, starting between cases {} and {}",
        notice.change, notice.earliest_start, notice.latest_start
    );
    println!(
        "  {} within zones, and {} from their mix",
        notice.within, notice.mix
    );
    for (zone, part) in &notice.within_parts {
        println!("    {part} within {zone}");
    }
    print_side("before", &notice.before);
    print_side("after", &notice.after);
}

fn print_zone_notice(notice: &CategoryNotice) {
    println!(
        "Mean error in {} changed by {} minutes, starting between cases {} and {}",
        notice.category, notice.change, notice.earliest_start, notice.latest_start
    );
    print_side("before", &notice.before);
    print_side("after", &notice.after);
}

fn print_side(label: &str, side: &Side) {
    println!(
        "  {label}: {} over {} cases, with {} more missing",
        side.mean_error, side.scored, side.missing
    );
    for (zone, summary) in &side.categories {
        match summary.mean_error {
            Some(mean) => println!("    {zone}: {mean} over {} cases", summary.scored),
            None => println!("    {zone}: no outcomes"),
        }
    }
}

fn main() -> Result<(), Box<dyn Error>> {
    for found in watch(Town::new(1))? {
        found.overall.iter().for_each(print_notice);
        found.category.iter().for_each(print_zone_notice);
    }
    Ok(())
}

#[test]
fn a_harder_mix_is_told_apart_from_a_stale_model() {
    let found = watch(Town::new(1)).unwrap();
    let notices: Vec<_> = found.into_iter().filter_map(|n| n.overall).collect();
    let [harder, stale] = &notices[..] else {
        panic!("expected two notices, and got {notices:?}");
    };

    // The true changes are 2.4 minutes of mix, and then 2.8 minutes within the city.
    assert!((harder.earliest_start..=harder.latest_start).contains(&5000));
    assert!((harder.mix.units() - 2400).abs() < 500 && harder.within.units().abs() < 500);
    assert!((stale.earliest_start..=stale.latest_start).contains(&10_000));
    assert!((stale.within.units() - 2800).abs() < 500 && stale.mix.units().abs() < 500);
}

#[test]
fn a_stale_zone_is_reported_though_the_overall_mean_hides_it() {
    let found = watch(Town::new(1)).unwrap();
    let mut overall = found.iter().filter_map(|n| n.overall.as_ref());
    assert!(overall.all(|notice| notice.after.last_case < 20_000));

    let notices: Vec<_> = found.into_iter().filter_map(|n| n.category).collect();
    let [roadworks, hidden] = &notices[..] else {
        panic!("expected two notices, and got {notices:?}");
    };

    // The city's true mean error goes from 2 minutes to 9, and then to 12.
    for (notice, start, change) in [(roadworks, 10_000, 7000), (hidden, 20_000, 3000)] {
        assert_eq!(notice.category, "city");
        assert!((notice.earliest_start..=notice.latest_start).contains(&start));
        assert!((notice.change.units() - change).abs() < 500);
    }
}

#[test]
fn notices_are_in_tenths_of_a_minute() {
    let mut changes = Vec::new();
    for found in watch(Town::new(1)).unwrap() {
        changes.extend(found.overall.map(|notice| notice.change.units()));
        changes.extend(found.category.map(|notice| notice.change.units()));
    }
    assert_eq!(changes, [1900, 2700, 6800, 2800]);
}
