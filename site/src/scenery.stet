// The hillside behind the casts, cut open at dusk, with a badger on top for each generation.
import random

import ./burrow { Generation }

// The drawing is 1000 by 590, and its ground has to be where Frame.ground puts it.
const ground = 100

data Speck { x: Int, y: Int, size: F64 }

const stars = scatter(46, 4, 55)
const pebbles = scatter(110, ground + 20, 590)
const grass = scatter(330, ground - 13, ground - 4).map(blade).join(" ")

fn scatter(count: Size, top: Int, bottom: Int) -> List<Speck> {
  var rng = random.new(count), specks = List<Speck>()
  for _ in 0..count {
    specks.push(Speck { x: rng.below(1000), y: top + rng.below(bottom - top), size: rng.float() })
  }

  specks
}

fn blade(tip: Speck) -> Text {
  root = tip.x + (10.0 * tip.size).to_int_clamped() - 6
  "M{root} {ground + 1}L{tip.x} {tip.y}L{root + 3} {ground + 1}Z"
}

pub view Scenery(generation: Generation) {
  <svg viewBox="0 0 1000 590" preserveAspectRatio="xMidYMin slice" aria-hidden="true">
    <Sky/>
    <Earth/>
    for i in 0..generation {
      // The family walks in file with the youngest last, and stays in the middle as it grows.
      x = 500 + 51 * (generation - 1) - 102 * i
      size = if i > 0 and i == generation - 1 { 0.62 } else { 0.86 }
      <g class="badger" transform="translate({x} {ground}) scale({size})"><Badger/></g>
    }
    <path d={grass} fill="#4c6b35"/>
    <rect y={ground - 1} width="1000" height="6" fill="#425d2f"/>
  </svg>
}

view Sky() {
  <linearGradient id="dusk" x2="0" y2="1">
    <stop offset="0" stop-color="#1b2544"/>
    <stop offset="0.55" stop-color="#5a5074"/>
    <stop offset="1" stop-color="#e0976a"/>
  </linearGradient>
  <rect width="1000" height={ground} fill="url(#dusk)"/>
  for i, star in stars key i {
    <circle cx={star.x} cy={star.y} r={0.4 + 0.7 * star.size} fill="#fff6dd" opacity="0.7"/>
  }
  <path d="M842 16a17 17 0 1 0 16 25a14 14 0 0 1-16-25Z" fill="#fbeec8"/>
  <path d="M0 72Q90 56 190 84T420 96T700 92T1000 68V101H0Z" fill="#3d3f52" opacity="0.75"/>
  <path d="M18 101Q48 84 44 40L22 0H42L56 24L64 0H84L74 44Q72 86 108 101Z" fill="#1d1512"/>
}

view Earth() {
  <rect y={ground} width="1000" height="490" fill="#36241a"/>
  <path d="M0 170Q180 140 380 168T760 160T1000 176V590H0Z" fill="#2f1f17"/>
  <path d="M0 310Q220 350 460 312T1000 322V590H0Z" fill="#291b14"/>
  <path d="M0 480Q260 440 520 478T1000 462V590H0Z" fill="#221611"/>
  for i, pebble in pebbles key i {
    radius = 1.2 + 7.0 * pebble.size.powi(4)
    <ellipse
      cx={pebble.x}
      cy={pebble.y}
      rx={1.5 * radius}
      ry={radius}
      fill="#b08a62"
      opacity="0.09"
    />
  }
  <g fill="none" stroke="#503624" stroke-linecap="round">
    <path d="M40 104Q34 140 4 160M62 104Q70 150 48 196M88 104Q112 132 160 136" stroke-width="7"/>
    <path
      d="M48 196Q34 226 42 262M62 154Q86 170 90 200M160 136Q196 138 222 158"
      stroke-width="3.5"
    />
    <path
      d="M42 262Q48 286 32 310M124 128Q130 156 150 168M940 104Q930 130 946 156"
      stroke-width="1.8"
    />
  </g>
}

// A badger faces right, with its feet at the origin.
view Badger() {
  <path d="M-42-24Q-56-24-56-14Q-48-12-40-16Z" fill="#b9b5ae"/>
  <path
    d="M-38-16H26L28-4L34 0H20L12-10L8-3L12 0H0L-2-10H-18L-18-3L-13 0H-25L-28-8L-35-3L-31 0H-42Z"
    fill="#19171a"
  />
  <path d="M-44-18C-48-44-14-50 8-42Q20-38 28-36L26-18Q-10-6-44-18Z" fill="#96949a"/>
  <path d="M-44-18Q-8-28 22-30L34-17Q-6-4-44-18Z" fill="#38353b"/>
  <path d="M20-38Q36-42 55-20Q54-15 44-16Q26-15 20-26Z" fill="#faf6ec"/>
  <path d="M19-36Q36-36 52-19Q36-22 19-27Z" fill="#19171a"/>
  <circle cx="54" cy="-19" r="2.8" fill="#19171a"/>
  <circle cx="23" cy="-37" r="3.8" fill="#19171a" stroke="#faf6ec" stroke-width="1.4"/>
  <circle cx="38" cy="-26.5" r="1.2" fill="#faf6ec"/>
}
