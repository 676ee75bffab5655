// The night behind every screen: stars, limestone hills and flooded rice fields.
import random

data Speck { x: F64, y: F64, size: F64, delay: F64 }

// The seed is fixed, so it's the same sky every night.
fn scatter(seed: Int, count: Size) -> List<Speck> {
  var rng = random.new(seed)
  List.filled_by(count, _ => Speck {
    x: (100.0 * rng.float()).round_to(1),
    y: (100.0 * rng.float()).round_to(1),
    size: (0.5 + 1.1 * rng.float().powi(3)).round_to(1),
    delay: (-6.0 * rng.float()).round_to(1),
  })
}

const stars = scatter(7, 150)
const stalks = scatter(3, 130)

const far_hills = "M0 200V120Q30 60 62 74T110 128Q140 30 186 34T246 130Q280 86 312 96T366 150"
  + "Q420 110 470 140T560 168Q640 140 720 166T900 164Q950 110 990 124T1050 150Q1086 48 1126 52"
  + "T1184 132Q1216 84 1250 92T1300 136Q1340 10 1390 16T1456 116Q1500 66 1540 80T1600 120V200Z"

const near_hills = "M0 200V150Q44 96 84 112T140 168Q200 128 250 150T330 182Q420 164 500 186T760 192"
  + "T1040 188Q1110 160 1170 172T1250 170Q1290 104 1326 112T1380 166Q1450 136 1510 152T1600 150V200Z"

pub view Scenery() {
  <div class="heavens" aria-hidden="true">
    <svg class="stars">
      for i, star in stars key i {
        <circle
          class.twinkling={i % 6 == 0}
          cx="{star.x}%"
          cy="{star.y}%"
          r={star.size}
          style.animation-delay="{star.delay}s"
        />
      }
    </svg>
    <svg class="moon" viewBox="-20 -20 40 40">
      <path d="M2 -17A17 17 0 1 0 14 10A16 16 0 0 1 2 -17Z"/>
    </svg>
    <svg class="hills" viewBox="0 0 1600 200" preserveAspectRatio="none">
      <path class="far" d={far_hills}/>
      <path class="near" d={near_hills}/>
    </svg>
  </div>
  <Paddies/>
}

view Paddies() {
  <div class="paddies" aria-hidden="true">
    <svg viewBox="0 0 1600 300" preserveAspectRatio="xMidYMin slice">
      <path class="reflection" d={far_hills} transform="translate(0 130) scale(1 -0.65)"/>
      <path
        class="dike"
        stroke-width="3"
        d="M0 22Q400 12 800 20T1600 16M0 58Q500 70 900 52T1600 62"
      />
      <path
        class="dike"
        stroke-width="6"
        d="M0 130Q400 104 820 124T1600 112M0 236Q600 256 1000 226T1600 240"
      />
      <path
        class="dike"
        stroke-width="4"
        d="M380 0L-120 300M600 0L250 300M1010 0L1360 300M1240 0L1740 300"
      />
    </svg>
    <svg class="rice" viewBox="0 0 1600 120" preserveAspectRatio="xMidYMax slice">
      for i, stalk in stalks key i {
        <path
          transform="translate({16.0 * stalk.x} 124) scale({0.3 + stalk.y / 220.0})"
          d="M0 0Q-4 -60 -26 -84M0 0Q0 -90 18 -112T40 -104M0 0Q8 -44 32 -62"
        />
      }
    </svg>
  </div>
}
