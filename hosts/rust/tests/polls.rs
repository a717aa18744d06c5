//! Drivers whose waits and pauses end without sleeping.

use interrupts::{block_on, Controller, Wake};

const ALLOWED: u64 = 1_000_000;

fn with_line_3_at_50() -> Controller {
    let controller = Controller::new(8).unwrap();
    controller.schedule(3, 50).unwrap();
    controller
}

async fn poll(controller: &Controller) -> Wake {
    controller.wait_until_simulated(controller.now()).await
}

async fn time_out(controller: &Controller, count: u64) {
    for _ in 0..count {
        assert_eq!(poll(controller).await, Wake::Timeout);
    }
}

fn expect_a_run_to_stop(step: impl AsyncFn(&Controller)) {
    let controller = with_line_3_at_50();
    let mut count = 0;
    let driver = async {
        while count <= ALLOWED {
            step(&controller).await;
            count += 1;
        }
    };
    assert_eq!(
        controller.run(1000, driver).expect_err("the run let its driver go on").to_string(),
        "the run is unfinished at 0 ns: its driver polled without sleeping"
    );
    assert_eq!(count, ALLOWED);
    assert_eq!((controller.run(1000, controller.wait()), controller.now()), (Ok(3), 50));
}

#[test]
fn a_run_stops_a_driver_that_polls_for_a_line() {
    expect_a_run_to_stop(async |controller| time_out(controller, 1).await);
}

#[test]
fn a_run_stops_a_driver_that_keeps_pausing_until_now() {
    expect_a_run_to_stop(async |controller| controller.pause_until(0).await);
}

#[test]
fn a_driver_may_poll_as_often_again_once_the_clock_has_moved() {
    let controller = with_line_3_at_50();
    let driver = async {
        time_out(&controller, ALLOWED).await;
        controller.pause_until(10).await;
        time_out(&controller, ALLOWED).await;
        controller.wait().await
    };
    assert_eq!((controller.run(1000, driver), controller.now()), (Ok(3), 50));
}

#[test]
fn nothing_stops_polls_outside_a_run() {
    let controller = with_line_3_at_50();
    assert_eq!(controller.run(1000, poll(&controller)), Ok(Wake::Timeout));
    block_on(time_out(&controller, ALLOWED + 1));
}
