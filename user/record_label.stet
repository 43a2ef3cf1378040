// A user's program whose label is a record of its own.

import pitmanyor { Process, Settings, root }
import random

data Fault { code: Int, message: Text }

fn main() {
  var rng = random.new(1)
  start = Settings.new(discount: 0.5, concentration: 1.0)
  var faults = Process<Fault>.new(start)
  service = faults.add_group(root, start)
  faults.observe(service, Fault { code: 404, message: "not found" }, edit rng)
  faults.observe(service, Fault { code: 503, message: "busy" }, edit rng)
  faults.withdraw(service, Fault { code: 503, message: "busy" }, edit rng)
  faults.fit(edit rng)
  Console.print("{faults.forecast(service, 10, edit rng).fresh.mean()}")
  Console.print("{faults.draw(service, edit rng)} {faults.expected_new(5)}")
  Console.print("{faults.categories(service)}")
}
