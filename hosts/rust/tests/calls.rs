//! What a Rust caller sees at the edges of the interface.

use stet_drift::{stet, BadCase, Detector, Settings};

#[test]
fn bad_settings_are_rejected() {
    let good = || Settings::with_defaults(60.0);
    for error_cap in [0.0, -1.0, 1.1e12, f64::NAN, f64::INFINITY] {
        assert!(Detector::new(&Settings {
            error_cap,
            ..good()
        })
        .is_err());
    }
    for significance in [0.0, 1.0, f64::NAN] {
        assert!(Detector::new(&Settings {
            significance,
            ..good()
        })
        .is_err());
    }
    for decimal_places in [-1, 4, i64::MAX] {
        assert!(Detector::new(&Settings {
            decimal_places,
            ..good()
        })
        .is_err());
    }
    assert!(Detector::new(&Settings {
        min_cases: 0,
        ..good()
    })
    .is_err());
}

#[test]
fn a_refused_case_leaves_the_detector_usable() {
    let mut detector = Detector::new(&Settings::with_defaults(60.0)).unwrap();
    let refused = detector.push(30.0, Some(f64::NAN), "city");
    assert!(matches!(
        refused,
        Err(stet::Error::Failed(BadCase::ActualNotFinite))
    ));

    detector.push(30.0, Some(32.5), "city").unwrap();
    detector.push(30.0, None, "").unwrap();
    let summary = detector.summary().unwrap();
    assert_eq!((summary.scored, summary.missing), (1, 1));
    assert_eq!(summary.mean_error.unwrap().to_string(), "2.500");
}

#[test]
fn a_push_that_could_lose_a_categorys_notice_is_rejected() {
    let mut detector = Detector::new(&Settings {
        max_watched: u64::MAX,
        ..Settings::with_defaults(60.0)
    })
    .unwrap();
    let rejected = detector.push(30.0, Some(32.5), "city").unwrap_err();
    assert!(rejected.to_string().contains("use push_and_watch"));

    detector.push_and_watch(30.0, Some(32.5), "city").unwrap();
    assert_eq!(detector.case_count().unwrap(), 1);
}

#[test]
fn cases_dropped_with_no_notice_can_be_seen() {
    let mut detector = Detector::new(&Settings::with_defaults(60.0)).unwrap();
    assert!(detector.last_silent_drop().unwrap().is_none());
    for (count, error) in [(1710, 2.0), (48, 60.0), (367, 2.0), (82, 60.0), (8000, 1.0)] {
        for _ in 0..count {
            assert!(detector.push(0.0, Some(error), "city").unwrap().is_none());
        }
    }

    let dropped = detector.last_silent_drop().unwrap().unwrap();
    assert_eq!((dropped.first_case, dropped.last_case), (0, 2303));
    assert_eq!(dropped.mean_error.to_string(), "5.230");
    assert_eq!(dropped.categories["city"].scored, 2304);
}

#[test]
fn five_million_of_the_largest_errors_are_counted_exactly() {
    let mut detector = Detector::new(&Settings::with_defaults(1e12)).unwrap();
    let zones: Vec<String> = (0..1000).map(|zone| format!("zone {zone}")).collect();
    for zone in zones.iter().cycle().take(5_000_000) {
        assert!(detector
            .push(f64::MIN, Some(f64::MAX), zone)
            .unwrap()
            .is_none());
    }

    let notice = zones
        .iter()
        .find_map(|zone| detector.push(0.0, Some(0.001), zone).unwrap())
        .unwrap();
    assert_eq!(
        (notice.before.scored, notice.before.capped),
        (5_000_000, 5_000_000)
    );
    assert_eq!(notice.before.categories["zone 999"].scored, 5000);
    assert_eq!(notice.after.scored, 208);
    assert_eq!(notice.within.to_string(), "-999999999999.999");
    assert_eq!(notice.mix.units(), 0);
}

// This would take many minutes if each search for a change that's held back visited every category.
#[test]
fn a_change_too_small_to_show_is_held_back_among_fifty_thousand_categories() {
    let mut detector = Detector::new(&Settings {
        decimal_places: 0,
        ..Settings::with_defaults(60.0)
    })
    .unwrap();
    let streets: Vec<String> = (0..50_000).map(|at| format!("street {at}")).collect();
    for error in [2.0, 2.0, 2.0, 2.3, 2.3, 2.3] {
        for street in &streets {
            assert!(detector.push(0.0, Some(error), street).unwrap().is_none());
        }
    }

    let notice = streets
        .iter()
        .find_map(|street| detector.push(0.0, Some(40.0), street).unwrap())
        .unwrap();
    assert_eq!(notice.before.scored, 300_000);
    assert_eq!(notice.within.to_string(), "38.000");
    let parts = || notice.within_parts.values().map(|part| part.units());
    assert!(parts().all(|part| part == 0 || part == 1000));
    assert_eq!(parts().sum::<i64>(), 38_000);
}

// This would take hours if a push or a release visited every watch.
#[test]
fn three_hundred_thousand_categories_can_be_watched_listed_and_released() {
    let mut detector = Detector::new(&Settings {
        max_watched: 300_000,
        ..Settings::with_defaults(60.0)
    })
    .unwrap();
    let streets: Vec<String> = (0..=300_000).map(|at| format!("street {at}")).collect();
    for street in streets.iter().chain(&streets) {
        let found = detector.push_and_watch(0.0, Some(2.0), street).unwrap();
        assert!(found.overall.is_none() && found.category.is_none());
    }
    assert_eq!(detector.unwatched_count().unwrap(), 2);

    let watched = detector.watched().unwrap();
    assert_eq!(watched.len(), 300_000);
    assert!(watched.windows(2).all(|w| w[0].category < w[1].category));
    assert!(watched.iter().all(|one| one.summary.scored == 2));

    let notice = streets
        .iter()
        .find_map(|street| {
            let found = detector.push_and_watch(0.0, Some(6.0), street).unwrap();
            found.overall
        })
        .unwrap();
    assert_eq!(notice.within_parts.len(), 300_001);
    let sum: i64 = notice.within_parts.values().map(|part| part.units()).sum();
    assert!(sum == notice.within.units() && sum > 3900);

    let released = streets.iter().filter(|s| detector.release(s).unwrap());
    assert_eq!(released.count(), 300_000);
    assert!(detector.watched().unwrap().is_empty());
}
