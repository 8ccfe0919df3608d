// The voyage that a first visit shows. It's stowed badly on purpose, so that there's work to do.
import ./container { Container, PortIndex, Weight }
import ./plan { Plan, Port, Voyage }
import ./stack { Rating, Stack }

const ham = 0
const rtm = 1
const leh = 2
const bio = 3
const lis = 4

pub fn sample_plan() -> Plan {
  Plan(voyage(), stacks(), quay()) catch _ { panic("the sample breaks a rule") }
}

fn voyage() -> Voyage {
  ports: List<Port> = [
    Port { code: "HAM", name: "Hamburg" },
    Port { code: "RTM", name: "Rotterdam" },
    Port { code: "LEH", name: "Le Havre" },
    Port { code: "BIO", name: "Bilbao" },
    Port { code: "LIS", name: "Lisbon" },
  ]

  Voyage { name: "MV Kittiwake, bay 14", ports, tolerance: 30.0 }
}

fn stacks() -> List<Stack> {
  wing = Rating { limit: 70.0, tiers: 4, sockets: 0 }
  inner = Rating { limit: 100.0, tiers: 5, sockets: 1 }
  middle = Rating { limit: 110.0, tiers: 5, sockets: 2 }

  [
    Stack(wing, [
      dry(1042, 22.0, ham, lis),
      dry(1187, 18.5, ham, leh),
      dry(1253, 12.0, ham, bio),
      dry(1316, 9.0, leh, bio),
    ]),
    Stack(inner, [
      dry(2075, 26.0, ham, lis), dry(2148, 21.0, ham, rtm), dry(2291, 17.5, ham, bio),
      dry(2364, 14.0, ham, leh), dry(2409, 8.5, rtm, leh),
    ]),
    Stack(middle, [
      reefer(3011, 27.5, ham, lis), reefer(3126, 24.0, ham, bio), dry(3230, 16.0, ham, rtm),
      dry(3382, 11.5, ham, rtm), dry(3457, 19.0, rtm, bio), dry(3598, 12.5, rtm, leh),
      dry(3663, 15.0, bio, lis),
    ]),
    Stack(middle, [
      reefer(4084, 25.0, ham, leh), reefer(4139, 23.5, ham, rtm), dry(4205, 20.0, ham, lis),
      dry(4371, 9.5, ham, rtm), dry(4426, 15.0, rtm, leh), dry(4550, 13.0, leh, bio),
    ]),
    Stack(inner, [
      reefer(5067, 26.5, ham, bio), dry(5192, 19.5, ham, leh), dry(5218, 13.0, ham, rtm),
      dry(5343, 16.5, rtm, lis), dry(5479, 19.0, bio, lis),
    ]),
    Stack(wing, [
      dry(6023, 24.0, ham, bio),
      dry(6154, 15.0, ham, rtm),
      dry(6280, 10.5, ham, leh),
      dry(6335, 18.0, leh, lis),
    ]),
  ]
}

fn quay() -> List<Container> {
  [dry(7061, 14.5, rtm, lis), reefer(7114, 21.0, rtm, bio), dry(7246, 7.5, rtm, leh)]
}

fn dry(serial: Int, weight: Weight, from: PortIndex, to: PortIndex) -> Container {
  Container { code: "KTWU {serial}", weight, from, to }
}

fn reefer(serial: Int, weight: Weight, from: PortIndex, to: PortIndex) -> Container {
  Container { code: "ICEU {serial}", weight, from, to, is_reefer: true }
}
