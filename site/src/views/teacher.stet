// Professor Hoot.
import ../words/patter { Mood, Remark }

pub view Teacher(remark: Remark) {
  <div class="teacher {remark.mood.name}">
    <Owl mood={remark.mood}/>
    <div class="speech" role="status">
      <strong>{remark.headline}</strong>
      <p>{remark.aside}</p>
    </div>
  </div>
}

pub view Owl(mood: Mood) {
  <svg class="owl {mood.name}" viewBox="-56 -58 112 112" aria-hidden="true">
    <path class="wing raised" d="M27 10Q47 18 39 46Q26 38 27 10Z" fill="#6d4a30"/>
    <path class="wing" d="M-27 10Q-47 18-39 46Q-26 38-27 10Z" fill="#6d4a30"/>
    <path
      d="M-36-36L-20-30H20L36-36Q39-8 34 14Q34 50 0 50Q-34 50-34 14Q-39-8-36-36Z"
      fill="#a0714a"
    />
    <ellipse cy="29" rx="22" ry="19" fill="#ecd9b0"/>
    <path
      d="M-13 32l4 4 4-4M5 32l4 4 4-4M-4 39l4 4 4-4"
      fill="none"
      stroke="#a0714a"
      stroke-width="1.6"
    />
    <path d="M-12 15L12 26V15L-12 26Z" fill="#c9432f"/>
    <path d="M-18 51h11M7 51h11" stroke="#e9b949" stroke-width="4"/>
    for x in [-17, 17] { <g transform="translate({x} -8)"><Eye mood={mood}/></g> }
    <path d="M0-3L5 3L0 13L-5 3Z" fill="#e99a2b"/>
    <path d="M-21-40H21V-28Q0-34-21-28Z" fill="#2d2018"/>
    <path d="M0-55L37-45L0-35L-37-45Z" fill="#2d2018" stroke="#8b7a66"/>
    <path d="M0-45L30-41V-27" fill="none" stroke="#e9b949" stroke-width="2"/>
  </svg>
}

view Eye(mood: Mood) {
  <circle r="15" fill="#fdf9ee"/>
  match mood {
    :calm => {
      <circle cy="2" r="6" fill="#2d2018"/>
      <path d="M-15-2A15 15 0 0 1 15-2Z" fill="#c79b6c"/>
    }
    :pouncing => {
      <circle r="9" fill="#2d2018"/>
      <circle cx="-3" cy="-3" r="2.6" fill="#fdf9ee"/>
    }
    :pleased => <path d="M-8 3Q0-8 8 3" fill="none" stroke="#2d2018" stroke-width="3"/>
    :sorry => {
      <circle cy="6" r="5.5" fill="#2d2018"/>
      <path d="M-14.5 4A15 15 0 1 1 14.5 4Z" fill="#c79b6c"/>
    }
  }
  <circle r="15" fill="none" stroke="#e9b949" stroke-width="2.4"/>
}
