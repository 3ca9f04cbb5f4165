// A drawing of each building. The origin is at the foot of its front wall.
import ../rules/places { Place }

pub view Building(place: Place) {
  <g class="building">
    <ellipse class="shadow" rx="27" ry="6"/>
    match place {
      :bakery => <Bakery/>
      :windmill => <Windmill/>
      :nursery => <Nursery/>
      :village_school => <VillageSchool/>
      :high_school => <HighSchool/>
      :forest_school => <ForestSchool/>
      :music_school => <MusicSchool/>
      :boatyard => <Boatyard/>
      :circus => <Circus/>
      :goat_farm => <GoatFarm/>
      :observatory => <Observatory/>
    }
  </g>
}

pub view Home() {
  <g class="building">
    <ellipse class="shadow" rx="32" ry="6"/>
    <path class="timber" d="M 8 0 v -17 l 22 5 v 12 Z"/>
    <path class="brick" d="M 1 -34 v -12 h 6 v 17 Z"/>
    <path class="plaster" d="M -26 0 v -26 l 18 -17 l 18 17 v 26 Z"/>
    <path class="red" d="M -31 -25 l 23 -23 l 23 23 l -4 3 l -19 -18 l -19 18 Z"/>
    <path class="teal" d="M -12 0 v -11 a 4 4 0 0 1 8 0 v 11 Z"/>
    <path
      class="glass"
      d="M -22 -17 h 6 v 7 h -6 Z M 0 -17 h 6 v 7 h -6 Z M -11 -30 h 6 v 7 h -6 Z"
    />
  </g>
}

pub view Cottage(variety: Int) {
  <g class="building cottage variety-{variety}">
    <ellipse class="shadow" rx="15" ry="4"/>
    <path class="plaster" d="M -11 0 v -12 h 22 v 12 Z"/>
    <path class="roof" d="M -14 -11 l 5 -10 h 11 v -3 h 4 v 3 h 3 l 5 10 Z"/>
    <path class="timber" d="M -7 0 v -7 h 5 v 7 Z"/>
    <path class="glass" d="M 2 -8 h 5 v 4 h -5 Z"/>
  </g>
}

view Bakery() {
  <path class="plaster" d="M -21 0 v -28 h 42 v 28 Z"/>
  <path class="timber" d="M -24 -28 l 5 -9 h 38 l 5 9 Z M 8 0 v -15 h 9 v 15 Z"/>
  <path class="glass" d="M -17 -16 h 20 v 11 h -20 Z"/>
  <path class="white" d="M -22 -24 h 44 l 3 9 h -50 Z"/>
  <path
    class="blue"
    d="M -22 -24 h 9 l -2 9 h -10 Z M -4 -24 h 8 l 1 9 h -10 Z M 13 -24 h 9 l 3 9 h -10 Z"
  />
  <path class="gold" d="M -13 -35 a 13 10 0 0 1 26 0 Z M -6 -43 l 2 4 M 0 -44 l 2 4 M 6 -43 l 2 4"/>
}

view Windmill() {
  <path class="plaster" d="M -15 0 l 6 -34 h 18 l 6 34 Z"/>
  <path class="red" d="M -11 -34 a 11 11 0 0 1 22 0 Z M -4 0 v -8 a 4 4 0 0 1 8 0 v 8 Z"/>
  <g transform="translate(0 -34)">
    for sail in 0..4 {
      <path
        class="white"
        d="M 0 0 v -26 h 8 v 19 h -8 M 0 -20 h 8 M 0 -13 h 8"
        transform="rotate({sail * 90 + 35})"
      />
    }
    <circle class="timber" r="2.5"/>
  </g>
}

view Nursery() {
  <path class="plaster" d="M -19 0 v -18 h 34 v 18 Z"/>
  <path class="pink" d="M -24 -17 a 22 19 0 0 1 44 0 Z"/>
  <circle class="glass" cx="-2" cy="-26" r="4"/>
  <path class="gold" d="M -7 0 v -7 a 5 5 0 0 1 10 0 v 7 Z"/>
  <path fill="none" d="M 15 -6 q 10 -8 9 -24"/>
  <ellipse class="teal" cx="24" cy="-35" rx="5" ry="6"/>
}

view VillageSchool() {
  <path class="white" d="M -5 -30 v -11 h 10 v 11 Z"/>
  <path class="brick" d="M -24 0 v -20 h 48 v 20 Z"/>
  <path class="slate" d="M -27 -19 l 7 -12 h 40 l 7 12 Z M -8 -41 l 8 -8 l 8 8 Z"/>
  <circle class="gold" cy="-36" r="2.5"/>
  <path class="glass" d="M -19 -15 h 9 v 9 h -9 Z M 10 -15 h 9 v 9 h -9 Z"/>
  <path class="white" d="M -5 0 v -10 a 5 5 0 0 1 10 0 v 10 Z"/>
}

view HighSchool() {
  <path class="gold" d="M -27 0 v -26 h 54 v 26 Z"/>
  <path class="slate" d="M -29 -26 l 3 -6 h 52 l 3 6 Z"/>
  <path class="plaster" d="M -9 0 v -38 l 9 -8 l 9 8 v 38 Z"/>
  for x in [-22, 14] {
    <path class="glass" d="M {x} -22 h 8 v 6 h -8 Z m 0 11 h 8 v 6 h -8 Z"/>
  }
  <circle class="white" cy="-31" r="5"/>
  <path fill="none" d="M 0 -34 v 3 h 3"/>
  <path class="teal" d="M -5 0 v -14 h 10 v 14 Z"/>
}

view ForestSchool() {
  <path class="timber" d="M -23 0 l 19 -36 l 19 36 Z M -14 -17 h 20"/>
  <path class="green" d="M -28 0 l 24 -44 l 24 44 h -6 l -18 -33 l -18 33 Z"/>
  <path class="gold" d="M -9 0 v -12 h 10 v 12 Z"/>
  <path class="red" d="M 22 2 q -3 -6 4 -13 q 7 7 4 13 Z"/>
}

view MusicSchool() {
  <path class="plaster" d="M -21 0 v -22 h 42 v 22 Z"/>
  <path class="purple" d="M -25 -22 q 18 -5 25 -14 q 7 9 25 14 Z"/>
  for x in [-16, -4, 8] {
    <path class="purple" d="M {x} 0 v -13 a 4 4 0 0 1 8 0 v 13 Z"/>
  }
  <path fill="none" stroke-width="2" d="M 3 -39 v -13 q 2 4 7 5"/>
  <ellipse class="gold" cx="-1" cy="-39" rx="4.5" ry="3.5"/>
}

view Boatyard() {
  <path class="blue" d="M -27 0 v -20 l 15 -12 l 15 12 v 20 Z"/>
  <path class="slate" d="M -20 0 v -11 a 8 7 0 0 1 16 0 v 11 Z"/>
  <path class="white" d="M 14 -8 v -38 l 15 34 h -15 M 12 -38 l -11 26 h 11 Z"/>
  <path class="red" d="M -2 -8 h 33 l -7 9 h -20 Z"/>
}

view Circus() {
  <path class="white" d="M -23 0 l 2 -18 h 42 l 2 18 Z M -26 -18 q 18 -8 26 -23 q 8 15 26 23 Z"/>
  <path
    class="red"
    d="M 0 -41 l -16 23 l -1 18 h 10 l 1 -18 Z M 0 -41 l 16 23 l 1 18 h -10 l -1 -18 Z"
  />
  <path class="gold" d="M 0 -41 v -11 l 11 4 l -11 4 M -26 -19 h 52 v 4 h -52 Z"/>
  <path class="slate" d="M -6 0 l 6 -13 l 6 13 Z"/>
}

view GoatFarm() {
  <path class="red" d="M -27 0 v -22 l 6 -11 l 12 -6 l 12 6 l 6 11 v 22 Z"/>
  <path
    class="white"
    d="M -17 0 v -16 h 16 v 16 Z l 16 -16 m -16 0 l 16 16 M -12 -29 h 6 v 6 h -6 Z"
  />
  <path class="white" d="M 12 2 v -14 h 12 l 2 -6 h 3 l 4 5 h -5 v 15 h -3 v -6 h -10 v 6 Z"/>
  <path fill="none" d="M 27 -18 q -1 -5 -5 -4 M 12 -12 l -2 -3 M 31 -13 v 3"/>
}

view Observatory() {
  <path class="gold" d="M 2 -30 l 17 -18 l 6 6 l -18 17 Z"/>
  <path class="teal" d="M -19 -18 a 19 20 0 0 1 38 0 Z"/>
  <path class="slate" d="M 2 -38 q 7 8 6 20 h 6 q 1 -12 -6 -18 Z"/>
  <path class="plaster" d="M -21 0 v -18 h 42 v 18 Z"/>
  <path class="slate" d="M -5 0 v -8 a 5 5 0 0 1 10 0 v 8 Z"/>
}
