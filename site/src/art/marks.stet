// The picture for each standing on a chart. Their shapes differ, so none relies on its color.
import ../facts { Standing }

const egg = "M12 2C17 2 20 9 20 14C20 19 17 22 12 22C7 22 4 19 4 14C4 9 7 2 12 2Z"

pub view Mark(standing: Standing) {
  <svg viewBox="0 0 24 24" width="1.5em" stroke="#4a2f1b" stroke-width="1.5" aria-hidden="true">
    match standing {
      :not_tried => <circle cx="12" cy="13" r="2" fill="#b39a7b" stroke="none"/>
      :tricky => {
        <path d="M12 2L23 21H1Z" fill="#c8431f"/>
        <path d="M12 9v4.5M12 17.5v0" stroke="white" stroke-width="2.6"/>
      }
      :learning => <path d={egg} fill="white"/>
      :learned => {
        <path d="M9 20v3H7M15 20v3h2"/>
        <path d="M5 11L1 10Q1 16 5 17M19 11L23 10Q23 16 19 17" fill="#ffe15c"/>
        <path d="M10 4L9 1L12 3L15 1L14 4C22 6 23 20 12 20C1 20 2 6 10 4Z" fill="#ffe15c"/>
        <path d="M9 10v0M15 10v0" stroke-width="2.4"/>
        <path d="M9.5 12.5H14.5L12 16Z" fill="#c9600f" stroke="none"/>
      }
    }
  </svg>
}
