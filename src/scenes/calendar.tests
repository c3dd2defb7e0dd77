// When nights come, through outages, changes to the clock and shortages of memory.
import io
import runtime
import server/scenarios {
  anonymous, checkpoint, day, kill, move_clock, set_disk_fault, start, wait,
}
import ../main { with_server }
import ../samples { hopeful, plain, rounds }
import ./steps {
  attack, play_night, ranked, set_challenge, sign_up, skip_to_just_before_the_night, submit,
  wait_for_night,
}

test "the server doesn't start with nights under a second apart, and makes no data folder"
    with scenarios {
  scenarios.run(main.main, autostart: false, () => {
    // A scene begins with the folder "data", so this names another.
    since = checkpoint()
    expect scenarios.run_command("DATA=fresh NIGHT_EVERY=500ms").exit_code == 2
    expect since.was_logged("NIGHT_EVERY: it has to be at least 1s")
    expect not io.list_names(".").has("fresh")

    start(["DATA=fresh", "NIGHT_EVERY=1s"])
    expect io.list_names(".").has("fresh")
  })
}

test "nights that were missed are made up for by one" with scenarios {
  with_server(() => {
    ann = sign_up("ann")
    challenge = set_challenge(ann)
    kill()
    wait(day * 3)
    start([])
    wait(1m)
    expect ann.get(challenge).int_at("nights_played") == 1
    expect ann.get(challenge).text_at("next_night") == "2027-03-05T00:00:00.000Z"
  })
}

test "a full disk is an outage, so even a last night begins as soon as there's room"
    with scenarios {
  with_server(() => {
    (ann, bob) = (sign_up("ann"), sign_up("bob"))
    challenge = set_challenge(ann, `{"budget":1}`, last_night: 1)
    _ = submit(ann, challenge, plain)
    due = ann.get(challenge).text_at("next_night")

    set_disk_fault(:full)
    expect submit(bob, challenge, plain).status() == 507
    expect attack(bob, challenge, ["lose sender 1"]).status() == 507
    skip_to_just_before_the_night(ann, challenge)
    wait(1m)
    waiting = ann.get(challenge)
    expect waiting.text_at("status") == "open" and waiting.text_at("next_night") == due
    expect anonymous().get("/healthz").status() == 200

    set_disk_fault(:ok)
    wait(1m)
    expect ann.get(challenge).text_at("status") == "closed"
    expect ranked(ann, challenge) == ["ann v1 breaks at null, safe to 1"]
  })
}

test "nights go on after a wrong clock is put right" with scenarios {
  with_server(() => {
    challenge = set_challenge(sign_up("ann"))
    move_clock(day * 3_650)
    wait(1m)
    move_clock(day * -3_650)
    wait(2m)

    bob = sign_up("bob")
    expect bob.get(challenge).text_at("next_night") == "2027-03-02T00:00:00.000Z"
    _ = submit(bob, challenge, hopeful)
    wait(day)
    expect ranked(bob, challenge) == ["bob v1 breaks at 1"]
  })
}

test "setting the clock back across midnight doesn't play that night again" with scenarios {
  with_server(() => {
    ann = sign_up("ann")
    challenge = set_challenge(ann)
    play_night(ann, challenge, 1)
    move_clock(1m * -5)
    wait(10m)
    expect ann.get(challenge).int_at("nights_played") == 1
  })
}

type Upset = move_days(i16) | move_seconds(i16) | restart(Period)

table Period | length: Duration {
  hourly     | 1h
  daily      | 24h
  weekly     | 168h
}

test "whatever happened to the clock and NIGHT_EVERY, a challenge misses one night at most" (
  upsets: [Upset; 3],
) with scenarios {
  with_server(() => {
    challenge = set_challenge(sign_up("ann"))
    var period = 24h
    for upset in upsets {
      match upset {
        :move_days(days) => move_clock(day * (Int(days) / 10))
        :move_seconds(seconds) => move_clock(1s * Int(seconds))
        :restart(rhythm) => {
          period = rhythm.length
          start(["NIGHT_EVERY={period.seconds()}s"])
        }
      }

      wait(2m)
    }

    bob = sign_up("bob")
    nights = bob.get(challenge).int_at("nights_played")
    wait(period * 2 + 1m)
    expect 1 <= bob.get(challenge).int_at("nights_played") - nights <= 3
  })
}

test "a last night that falls due while memory is short waits for its next usual time"
    with scenarios {
  scenarios.run(main.main, settings: ["NIGHT_EVERY=60s"], () => {
    (ann, bob, cyd) = (sign_up("ann"), sign_up("bob"), sign_up("cyd"))
    challenge = set_challenge(ann, `{"budget":1}`, last_night: 1)
    _ = submit(ann, challenge, plain)
    _ = attack(cyd, challenge, ["lose sender 1"])

    since = checkpoint()
    runtime.simulate_memory_shortage(true)
    expect submit(bob, challenge, rounds(4, gap: 7)).status() == 507
    expect attack(bob, challenge, ["lose sender 2"]).status() == 507
    wait(65s)
    skipped = bob.get(challenge)
    expect skipped.text_at("status") == "open" and skipped.int_at("nights_played") == 0
    expect skipped.text_at("next_night") == "2027-03-01T09:02:00.000Z"
    expect cyd.get("{challenge}/attacks/sealed").int_at("items.size") == 1
    expect since.was_logged("was skipped") and anonymous().get("/healthz").status() == 200

    kill()
    runtime.simulate_memory_shortage(false)
    start([])
    wait(30s)
    expect submit(bob, challenge, rounds(4, gap: 7)).status() == 201

    wait_for_night(ann, challenge, 1)
    expect ranked(ann, challenge)
      == ["ann v1 breaks at null, safe to 1", "bob v1 breaks at null, safe to 1"]
    expect ann.get("{challenge}/ranking").int_at("attacks") == 1
    expect ann.get("{challenge}/attacks").text_at("items.0.opponent") == "cyd"
  })
}

data Minute { is_short: Bool, restarts: Bool }

test "however memory comes and goes, a night only begins when attacks are being taken" (
  minutes: [Minute; 5],
) with scenarios {
  set_time_limit(2m)
  scenarios.run(main.main, settings: ["NIGHT_EVERY=60s"], () => {
    bob = sign_up("bob")
    challenge = set_challenge(bob, `{"budget":1}`, last_night: 3)
    var nights = 0, sealed = 0
    for i, minute in minutes {
      if nights == 3 { break }
      is_taken = attack(bob, challenge, ["lose sender {i + 1}"]).status() == 201
      expect is_taken == (i == 0 or not minutes[i - 1].is_short)
      if is_taken { sealed += 1 }

      runtime.simulate_memory_shortage(minute.is_short)
      if minute.restarts { start([]) }
      wait(5s)
      expect bob.get(challenge).int_at("nights_played") == nights

      skip_to_just_before_the_night(bob, challenge)
      wait(5s)
      if not minute.is_short { (nights, sealed) = (nights + 1, 0) }
      now = bob.get(challenge)
      expect now.int_at("nights_played") == nights
      expect bob.get("{challenge}/attacks/sealed").int_at("items.size") == sealed
      if nights < 3 {
        expect now.text_at("status") == "open"
        expect now.text_at("next_night") == "2027-03-01T09:0{i + 2}:00.000Z"
      }
    }
  })
}
