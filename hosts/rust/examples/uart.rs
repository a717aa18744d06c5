//! A serial driver that sleeps between the interrupts of a simulated UART.

use std::error::Error;
use std::sync::mpsc::{channel, Receiver, Sender};
use std::thread;
use std::time::{Duration, Instant};

use interrupts::{block_on, Controller, NoSuchLine, Wake};

const RECEIVE_LINE: u8 = 4;

/// The driver takes this long a silence as the end of the message.
const IDLE_TIME: Duration = Duration::from_secs(1);

/// The device, which raises its line for each byte that arrives.
fn run_uart(controller: &Controller, fifo: Sender<u8>, message: &str) -> Result<(), NoSuchLine> {
    for byte in message.bytes() {
        fifo.send(byte).expect("the driver is still listening");
        controller.raise(RECEIVE_LINE)?;
        thread::sleep(Duration::from_millis(1));
    }
    Ok(())
}

/// The driver's main loop.
async fn read_message(controller: &Controller, fifo: &Receiver<u8>) -> Result<Vec<u8>, NoSuchLine> {
    let mut message = Vec::new();
    controller.unmask(RECEIVE_LINE)?;
    while let Wake::Line(line) = controller.wait_until(Instant::now() + IDLE_TIME).await {
        // Acknowledge first, so that a byte that arrives after the read has its own interrupt.
        controller.acknowledge(line)?;
        message.extend(fifo.try_iter());
    }
    Ok(message)
}

fn receive(message: &str) -> Result<String, Box<dyn Error>> {
    let controller = Controller::new(8)?;
    controller.set_mask(u64::MAX);
    let (sender, fifo) = channel();
    thread::scope(|scope| {
        let uart = scope.spawn(|| run_uart(&controller, sender, message));
        let received = block_on(read_message(&controller, &fifo))?;
        uart.join().expect("the UART doesn't panic")?;
        Ok(String::from_utf8(received)?)
    })
}

fn main() -> Result<(), Box<dyn Error>> {
    println!("received: {}", receive("hello, board")?);
    Ok(())
}

#[test]
fn the_driver_gets_every_byte() {
    assert_eq!(receive("hello, board").unwrap(), "hello, board");
}

#[test]
fn the_driver_finds_bytes_that_arrived_while_its_line_was_masked() {
    let controller = Controller::new(8).unwrap();
    controller.set_mask(u64::MAX);
    let (sender, fifo) = channel();
    run_uart(&controller, sender, "early").unwrap();
    assert_eq!(block_on(read_message(&controller, &fifo)).unwrap(), b"early");
}
