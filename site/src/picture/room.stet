// A clerk's room, with the word that they want.
import ../building/clerks { Clerk, Hair }

pub type Mood = waiting | pleased | puzzled

pub view Room(clerk: Clerk, wanted: Str, is_filled: Bool, mood: Mood) {
  <g class="room {mood.name}" class.filled={is_filled}>
    <rect class="wall" x="-78" y="-71" width="156" height="142" rx="8"/>
    <g transform="translate(-6 6)"><g class="clerk"><Portrait clerk={clerk} mood={mood}/></g></g>
    <path class="lamp-stem" d="M44 44H64M54 44V22"/>
    <path class="lamp-shade" d="M38 24Q40 10 54 10T70 24Z"/>
    <path class="papers" d="M-68 41H-40M-67 36H-41M-69 31H-43"/>
    <path class="desk" d="M-76 44H76V64Q76 69 71 69H-71Q-76 69-76 64Z"/>
    <text class="name" y="62">{clerk.title}</text>
    <path
      class="bubble"
      d="M-60-65H60Q70-65 70-55V-39Q70-29 60-29H38L22-14 25-29H-60Q-70-29-70-39V-55Q-70-65-60-65Z"
    />
    <text class="wanted" y="-38">{wanted.upper_ascii()}</text>
    if is_filled {
      <g class="tick" transform="translate(66 -62)"><circle r="13"/><path d="M-6 0-2 5 6-5"/></g>
    }
  </g>
}

view Portrait(clerk: Clerk, mood: Mood) {
  <path d="M-30 44Q-30 18 0 18T30 44Z" fill={clerk.coat}/>
  <path d="M-9 19 0 34 9 19Z" fill="#fffaf0"/>
  <path d={back_hair(clerk.hair)} fill={clerk.hair_color}/>
  <ellipse rx="18" ry="20" fill={clerk.skin}/>
  <path d={front_hair(clerk.hair)} fill={clerk.hair_color}/>
  if clerk.hair == :visor {
    <path d="M-19-12Q0-18 19-12L25-4Q0-11-25-4Z" fill="#2f8f5b"/>
  }
  <path class="features" d={features(mood)}/>
  if clerk.has_moustache {
    <path d="M0 5Q-8 3-12 10Q-4 11 0 8Q4 11 12 10Q8 3 0 5Z" fill={clerk.hair_color}/>
  }
  if clerk.has_glasses {
    <g class="glasses"><circle cx="-7.5" r="6"/><circle cx="7.5" r="6"/></g>
  }
  if mood == :puzzled { <text class="query" x="-36" y="4">"?"</text> }
}

table back_hair(hair: Hair) -> Str {
  :bun            => "M-9-24a9 9 0 1 1 18 0a9 7 0 1 1-18 0"
  :bob            => "M-23 16Q-27-25 0-24T23 16Z"
  :curls          => "M-18 12a9 9 0 0 1-6-15a10 10 0 0 1 7-17a10 10 0 0 1 17-5a10 10 0 0 1 17 5a10 10 0 0 1 7 17a9 9 0 0 1-6 15Z"
  :bald or :visor => "M-22 4Q-24-10-15-12H15Q24-10 22 4Z"
  :parted         => "M-19 2Q-22-24 0-24T19 2Z"
}

table front_hair(hair: Hair) -> Str {
  :bun            => "M-19 0Q-20-22 0-22T19 0Q14-12 0-15Q-14-12-19 0"
  :bob            => "M-19-2Q-19-22 0-22T19-2L15-9H-15Z"
  :curls          => "M-18-6Q-14-22 0-22T18-6Q0-18-18-6"
  :parted         => "M-18-4Q-18-22 0-22T18-4Q12-14-8-14Z"
  :bald or :visor => ""
}

// The eyes and the mouth.
table features(mood: Mood) -> Str {
  :waiting => "M-7-1V1M7-1V1M-4 13H4"
  :pleased => "M-10 1Q-7-4-4 1M4 1Q7-4 10 1M-7 11Q0 19 7 11"
  :puzzled => "M-7-1V1M7-1V1M3-8 11-10M-5 15Q0 10 5 14"
}
