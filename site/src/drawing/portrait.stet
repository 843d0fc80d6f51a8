// A small picture of a bird, in its own colors.
import ../field_guide { Species }

pub view Portrait(bird: Str) {
  live species = field_guide.likeness(bird)

  <svg class="portrait" viewBox="-6 -4 76 76" aria-hidden="true">
    match @species.pose {
      :perched => <Perched species={@species}/>
      :flying => <Flying species={@species}/>
    }
  </svg>
}

view Perched(species: Species) {
  <path d="M33 47l2 10h5M39 45l3 10h5" fill="none" stroke="#5a4a3a" stroke-width="1.3"/>
  <path d="M54 17.5l8 3.5l-7.5 2z" fill="#4a4038"/>
  <path
    d="M44 12c6 0 10 4 11 9c0 14-9 28-29 27L6 56l-3-4l14-11c6-7 12-13 16-19c1-6 5-10 11-10z"
    fill={species.back}
  />
  <path d="M55 22c0 14-9 28-31 26c12-5 20-15 22-24z" fill={species.breast}/>
  <path d="M55 22c0 4-1 8-2.5 11c-3.5-2-6-5-6.5-9z" fill={species.throat}/>
  <path d="M33.5 21c1-5 5-9 10.5-9c5 0 9 3 10.3 6.5c-6-2-14-1-20.8 2.5z" fill={species.cap}/>
  <path d="M37 26c8 4 2 17-24 20c9-7 16-18 24-20z" fill="black" opacity="0.25"/>
  <circle cx="48" cy="20" r="1.5" fill="#111" stroke="#fff" stroke-width="0.4"/>
}

view Flying(species: Species) {
  <g transform="rotate(40 32 33)">
    <path
      d="M32 22C20 13 7 22 1 43c10-10 20-13 31-9c11-4 21-1 31 9C57 22 44 13 32 22z"
      fill={species.back}
    />
    <path d="M28 38l-3 26l7-15l7 15l-3-26z" fill={species.back}/>
    <ellipse cx="32" cy="30" rx="5" ry="14" fill={species.breast}/>
    <path d="M32 8l2 3.5a5.2 5.2 0 1 1-4 0z" fill={species.cap}/>
    <ellipse cx="32" cy="18" rx="3.4" ry="4" fill={species.throat}/>
  </g>
}
