// What the log says, against the real main.
import server/scenarios { checkpoint, close, send_sigterm, set_disk_fault, start }
import ./bench { connect_firmware, send, sign_in }
import ./main

with scenarios

// Starts the server with two bays. Bay 1 is released, and bay 2 is in precharge under order 5.
fn with_precharge(scene: fn()) {
  scenarios.run(main.main, settings: bench.settings(2).map(word => word[..]), () => {
    sign_in("ann")
    _ = connect_firmware("fw")
    _ = send("fw", "TIMER 1 1 0\nTIMER 2 1 0")
    _ = send("ann", "SEAT 2")
    expect send("fw", "SHIELD 2 closed\nTIMER 2 4 0").ends_with("\nORDER 2 5 precharge 500")
    scene()
  })
}

test "a board that goes down as the controller stops is logged" {
  with_precharge(() => {
    _ = send("fw", "TIMER 2 5 12000")
    since = checkpoint()
    set_disk_fault(:slow(10ms))
    close("ann")
    close("fw")
    send_sigterm()
    set_disk_fault(:ok)
    start([])
    expect since.was_logged(`moved bay=2 from="power_enable" to="discharge" order=7`)
    expect not since.was_logged("couldn't save")
  })
}
