//! Making a controller, and changing its lines with no wait under way.

use interrupts::{Acknowledgment, Controller, NoSuchLine};

#[test]
fn a_controller_has_1_to_64_lines() {
    for count in 0..=u8::MAX {
        assert_eq!(Controller::new(count).is_ok(), (1..=64).contains(&count), "{count} lines");
    }
}

#[test]
fn clones_share_their_lines() {
    let controller = Controller::new(64).unwrap();
    let device = controller.clone();
    device.raise(0).unwrap();
    device.raise(63).unwrap();
    device.set_mask(0b110);
    device.mask(63).unwrap();
    device.unmask(1).unwrap();
    assert_eq!(controller.acknowledge(0), Ok(Acknowledgment::Discarded));
    assert_eq!(controller.pending_word(), 1 << 63);
    assert_eq!(controller.mask_word(), 1 << 63 | 0b100);
}

#[test]
fn a_line_that_the_controller_lacks_is_refused() {
    let controller = Controller::new(8).unwrap();
    for line in 8..=u8::MAX {
        let refusal = NoSuchLine { line, line_count: 8 };
        assert_eq!(controller.raise(line), Err(refusal));
        assert_eq!(controller.mask(line), Err(refusal));
        assert_eq!(controller.unmask(line), Err(refusal));
        assert_eq!(controller.acknowledge(line), Err(refusal));
    }
    assert_eq!((controller.pending_word(), controller.mask_word()), (0, 0));
}
