// Miss Pym, facing left. While the boss dictates she wears earmuffs, since she never hears a word.

pub table Activity | description: Str {
  sitting          | "sits at her typewriter"
  reading          | "reads a novel, in earmuffs"
  typing           | "is typing"
}

pub view TypistAtDesk(activity: Activity) {
  <g class={activity.name} transform="translate(872 262)">
    <ellipse cx="-50" rx="122" ry="6" fill="#000" opacity="0.2"/>
    <Chair/>
    <path d="M-36-52l-4 46" stroke="#e8b08c" stroke-width="10"/>
    <path d="M-34-9v9h-3l-2-4-6 4h-14q4-7 14-9z" fill="#c2372b"/>
    <path d="M22-84v34h-66q-4-24 16-26z" fill="#5a4470"/>
    <path d="M-14-136q16-8 30 0 10 28 6 56h-40q-12-32 4-56z" fill="#e58a9b"/>
    <Head has_earmuffs={activity == :reading}/>
    <Desk/>
    <Typewriter/>
    if activity == :reading {
      <Novel/>
    } else {
      <Arm is_far={true}/>
      <Arm is_far={false}/>
    }
  </g>
}

view Chair() {
  <path
    d="M6-46v36M-20-3l26-9 26 9M26-48q12-4 10-44"
    fill="none"
    stroke="#2a2a30"
    stroke-width="5"
    stroke-linecap="round"
  />
  <rect x="-24" y="-52" width="56" height="10" rx="5" fill="#7a3b2a"/>
  <rect x="27" y="-122" width="13" height="38" rx="6" fill="#7a3b2a"/>
}

view Head(has_earmuffs: Bool) {
  <g class="head">
    <rect x="-5" y="-148" width="11" height="14" fill="#e8b08c"/>
    <path
      d="M-11-137q10 12 22 0"
      fill="none"
      stroke="#fffdf6"
      stroke-width="5"
      stroke-linecap="round"
      stroke-dasharray="0 5.5"
    />
    <path d="M-22-172c-10-62 52-70 50-8 2 18-4 28-14 30z" fill="#b4542a"/>
    <path d="M-16-198q20 4 40-8M-9-212q14 2 26-5" fill="none" stroke="#8f3f1e" stroke-width="2"/>
    <path d="M10-196l34-20" stroke="#e9b935" stroke-width="4" stroke-linecap="round"/>
    <ellipse cx="-4" cy="-164" rx="20" ry="22" fill="#f5c6a5"/>
    <path d="M-25-172q2-22 26-18 18 4 17 28-10-6-13-17-16 8-30 7z" fill="#b4542a"/>
    <path d="M-23-164l-6 7 7 2z" fill="#f5c6a5"/>
    <path
      d="M-30-171l12 2q2 9-5 9-6 0-7-11zM3-172l-17 3q-1 9 7 9 8-1 10-12z"
      fill="#fffdf6"
      stroke="#1f5f5b"
      stroke-width="2"
      stroke-linejoin="round"
    />
    <circle cx="-23" cy="-165" r="1.8" fill="#17171b"/>
    <circle cx="-9" cy="-165" r="1.8" fill="#17171b"/>
    <path d="M-19-151q5-2 11 0-5 6-11 0z" fill="#c2372b"/>
    if has_earmuffs {
      <path
        d="M12-168q10-30-6-56"
        fill="none"
        stroke="#1f5f5b"
        stroke-width="4"
        stroke-linecap="round"
      />
      <circle
        cx="11"
        cy="-162"
        r="11"
        fill="#fffdf6"
        stroke="#fffdf6"
        stroke-width="6"
        stroke-linecap="round"
        stroke-dasharray="0 6"
      />
    }
  </g>
}

view Desk() {
  <rect x="-164" y="-76" width="62" height="62" fill="#6b4429"/>
  <path d="M-158-69h50v22h-50zM-158-42h50v22h-50z" fill="#7f5434"/>
  <path d="M-140-58h14M-140-31h14" stroke="#e2b35c" stroke-width="3" stroke-linecap="round"/>
  <path d="M-158-14l-3 14M-108-14l3 14M-56-78l3 78" stroke="#57361f" stroke-width="6"/>
  <rect x="-172" y="-85" width="142" height="9" rx="3" fill="#57361f"/>
  <path d="M-164-100h18q0 14-9 14t-9-14zM-168-87h26v2h-26z" fill="#fffdf6"/>
}

view Typewriter() {
  <g class="carriage">
    <path d="M-124-118l-8-42h36l6 42z" fill="#fffdf6"/>
    <path d="M-124-150h22M-123-143h24M-121-136h16" stroke="#9a968b" stroke-width="2"/>
    <rect x="-134" y="-123" width="54" height="11" rx="5.5" fill="#17171b"/>
  </g>
  <path d="M-130-85v-22q0-7 7-7h34q8 0 12 8l26 13q4 2 4 8z" fill="#4f9a91"/>
  <path
    d="M-78-108h6M-70-104h6M-62-100h6"
    stroke="#fffdf6"
    stroke-width="4"
    stroke-linecap="round"
  />
  <rect x="-120" y="-102" width="26" height="5" rx="2" fill="#e2b35c"/>
}

view Arm(is_far: Bool) {
  <g class="arm" class.far={is_far}>
    <path class="sleeve" d="M2-126l-14 26-36-6"/>
    <circle cx="-55" cy="-108" r="6" fill="#f5c6a5"/>
  </g>
}

view Novel() {
  <path class="sleeve" d="M2-126l-16 24-24-18"/>
  <g transform="translate(-72 -164) rotate(-12)">
    <rect x="3" y="-2" width="32" height="44" fill="#fffdf6"/>
    <rect width="32" height="44" rx="2" fill="#8e2f5c"/>
    <path d="M16 31C0 20 8 8 16 17c8-9 16 3 0 14z" fill="#f6b6c3"/>
  </g>
  <circle cx="-40" cy="-124" r="6" fill="#f5c6a5"/>
}
