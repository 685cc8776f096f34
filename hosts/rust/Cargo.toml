[package]
name = "deliveries"
version = "0.1.0"
edition = "2021"

[dependencies]
stet_drift = { path = "../../dist/rust" }
