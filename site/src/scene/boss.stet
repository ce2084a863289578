// Mr Bellows. He's drawn facing right with his feet at the origin, and boss.css moves him.
import ../rules/tally { Grade }

pub table Mood | description: Str {
  waiting      | "stands by"
  dictating    | "paces up and down"
  interrupted  | "has stopped in mid-stride"
  pleased      | "beams"
  furious      | "is red in the face"
}

pub table mood_for(grade: Grade) -> Mood {
  :framed or :signed => :pleased
  :sent_anyway       => :waiting
  :retype or :burn   => :furious
}

pub view Boss(mood: Mood) {
  <g class="boss {mood.name}">
    <path class="tail" d="M22-263h46q-2 24-26 38 8-20-20-38z"/>
    <ellipse rx="52" ry="6" fill="#000" opacity="0.2"/>
    <g class="figure">
      <Leg is_far={true}/>
      <Leg is_far={false}/>
      <g class="torso">
        <Body/>
        <Head mood={mood}/>
      </g>
    </g>
  </g>
}

view Leg(is_far: Bool) {
  <g class="leg" class.far={is_far}>
    <path d="M-15-66h30L9-8H-9z" fill={if is_far { "#1f2940" } else { "#2a3654" }}/>
    <path d="M-10-10H9q19 1 19 10h-38z" fill="#17171b"/>
  </g>
}

view Body() {
  <g class="arm">
    <path
      d="M22-132l42 14 16-24"
      fill="none"
      stroke="#26314c"
      stroke-width="18"
      stroke-linecap="round"
      stroke-linejoin="round"
    />
    <circle class="hand" cx="84" cy="-151" r="10"/>
    <rect class="hand" x="83" y="-176" width="7" height="22" rx="3.5"/>
  </g>
  <path d="M-32-146C-56-116-54-70-40-52H34C74-72 64-126 26-152z" fill="#334166"/>
  <path
    d="M-28-140q-16 44-4 86M-8-146q-8 46 0 92M12-120q6 34 2 66M34-112q10 28-2 58"
    fill="none"
    stroke="#4a5a85"
  />
  <path d="M2-152h26q16 14 23 34L36-98z" fill="#fffdf6"/>
  <path d="M20-148h9l15 34-6 14-10-13z" fill="#c2372b"/>
  <path d="M24-84q14 14 31-4" fill="none" stroke="#e2b35c" stroke-width="2.5"/>
  <path
    d="M-16-130l-30 32 20 18"
    fill="none"
    stroke="#26314c"
    stroke-width="18"
    stroke-linecap="round"
    stroke-linejoin="round"
  />
  <circle class="hand" cx="-19" cy="-76" r="9"/>
}

view Head(mood: Mood) {
  <ellipse class="face" cx="8" cy="-178" rx="33" ry="35"/>
  <path d="M-22-196q-12 16-2 36 12-2 14-14 2-16-12-22z" fill="#e8e6e0"/>
  <path d="M-10-208q16-14 36 0M-6-211q12-12 24-7" fill="none" stroke="#8d8a84" stroke-width="1.5"/>
  <ellipse class="face ear" cx="-7" cy="-175" rx="6" ry="8"/>
  if mood == :pleased {
    <path d="M11-183q4-6 8 0M27-183q4-6 8 0" fill="none" stroke="#17171b" stroke-width="2.5"/>
    <path d="M14-160q12 16 22 0z" fill="#6d1f1c"/>
  } else {
    <circle cx="16" cy="-184" r="2.8" fill="#17171b"/>
    <circle cx="32" cy="-184" r="2.8" fill="#17171b"/>
    <ellipse class="mouth" cx="25" cy="-156" rx="8" ry="8" fill="#6d1f1c"/>
  }
  <path
    d={if mood == :furious { "M8-197l13 7M41-197l-12 7" } else { "M8-192l12-4M40-192l-11-4" }}
    stroke="#f7f5ef"
    stroke-width="5"
    stroke-linecap="round"
  />
  <path
    d="M27-172C14-176 10-164 1-165c6 12 22 8 26 2 4 6 19 9 25-3-9 1-12-10-25-6z"
    fill="#f7f5ef"
  />
  <ellipse cx="28" cy="-174" rx="9" ry="7" fill="#d9806a"/>
  if mood == :furious {
    <path
      class="steam"
      d="M-34-190q-10-4-8-14t-10-14M-16-220q-8-6-4-14t-6-14M8-222q-4-8 2-14t-2-14"
    />
  }
}
