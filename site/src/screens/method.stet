// How the estimates are made, for someone who wants to know how far to trust them.

pub view Method() {
  <title>"How it works · Spring Arrival Diary"</title>
  <article class="method sheet">
    <h1>"A first sighting isn't an arrival"</h1>
    <p>
      "It only says that the bird had come by then. How much sooner it came depends on when you were out, and on how easy the bird is to miss."
    </p>
    <h2>"First, how readily do you find it?"</h2>
    <p>
      "For six weeks after a first sighting, a summer visitor is taken to be there. The complete lists from those weeks show how often an hour's walk finds it, and longer walks count for more."
    </p>
    <h2>"Then, when could it have come?"</h2>
    <p>
      "For each day up to the first sighting, the diary asks how likely you were to go on missing a bird that came that day. Days at home rule out nothing. One walk nearly rules out a loud bird, and hardly tells against a skulker. Your other springs fill in where the walks are thin."
    </p>
    <p>
      "The hill on a chart shows each day's chance, and the window covers the middle four fifths of it. It never ends after the first accepted sighting. A spring with no such sighting has no window, since the bird may not have come."
    </p>
    <h2>"What counts as a miss?"</h2>
    <p>
      "Only a complete list without the bird. An incomplete list can show that a bird was here, and never that it wasn't. A bird with a question mark counts as neither found nor missed."
    </p>
    <h2>"Due, or overdue?"</h2>
    <p>
      "A summer visitor is due during its usual dates. Once those have passed it needs a look, and it's overdue only when you've since searched for long enough to find it nine times in ten. Staying home never makes a bird overdue."
    </p>
    <p>
      "Its usual dates never end before its earliest date, which is the earliest of its first sightings and any usual date that you've given, by day and month. So it's never overdue until after that."
    </p>
    <h2>"Is it shifting?"</h2>
    <p>
      "A spring is watched if a complete list missed the bird in the 21 days before its first accepted sighting. A shift is worked out from watched springs alone. The others are still drawn, and count toward the trend in first sightings."
    </p>
    <p>
      "A shift needs three watched springs, and is named only when the odds for its direction are 19 to 1. A steep shift from a few springs is toned down, since it's more often luck."
    </p>
    <h2>"An old notebook?"</h2>
    <p>
      "For windows and usual dates, a gap of more than three years from one of a bird's springs to the next counts as three. Its springs are those with an accepted sighting, and the one being shown, so after 2002, 2027 counts as 2005. The shift, the trend in first sightings and the charts keep the real years."
    </p>
    <p>
      "That's a plain rule and not an estimate, since nobody can know what happened in between. If the bird's dates went on moving, the old springs will hold its new ones back, and its windows are no wider for the years that have passed."
    </p>
    <h2>"Only first dates?"</h2>
    <p>
      "First dates alone can't settle how early a bird came. So the diary adds up your misses in those 21 days, over all the bird's springs. If they aren't enough to find it nine times in ten, and you've given it no usual date, it's known only by first dates."
    </p>
    <p>
      "Its usual dates then run from seven days before the earliest first date to the latest, by day and month. A spring that wasn't watched gets no window, and reads “by 3 May” if that was its first sighting."
    </p>
    <p>
      "That's a plain rule and not an estimate. It tells when you've met the bird, which may be well after it came, and one odd date stretches it. Once you have enough misses or give a usual date, every spring gets a window again, and those that weren't watched are rough guesses, which can be weeks too early. The usual dates can start weeks too early as well, but they run on at least to the bird's earliest date."
    </p>
    <h2>"Not a summer visitor?"</h2>
    <p>
      "A bird is taken to come in spring and stay, unless you say otherwise under Birds or on its own page. It can pass through, have a start date, or not be followed at all. Your choices apply at once to every year, and never change a walk."
    </p>
    <p>
      "A start date is for a bird of which a few stay the winter. In every year, walks before that day count for nothing for it, found or missed. An earlier sighting is a winter sighting, which its page shows but no estimate uses. Either end of a window or of usual dates that would fall before the start date moves up to it, though the hill isn't cut off there. It has no effect in the other hemisphere."
    </p>
    <p>
      "For a bird that passes through, how readily you find it is learned from the seven days after each first sighting. Unseen, it's due until seven days after its usual dates, and is then probably past. It never needs a look and is never overdue, since it may have come and gone, and it's given no chance of being here unseen. Seven days is a plain rule and not an estimate, so a bird that stays for less still looks harder to find than it is."
    </p>
    <h2>"Which birds are suggested?"</h2>
    <p>
      "This spring offers a list of the summer visitors that have no start date or usual date, and that you've found in January or February, or July or August in the south. If you confirm it, a ticked bird that's in the field guide gets the start date 1 March, or 1 September, and any other stops being followed. No bird is suggested again once it has been on a confirmed list, or you've changed its choices yourself."
    </p>
    <h2>"What it can't know"</h2>
    <p>
      "It takes every hour to be alike, so it suits one local patch, walked in much the same way. It knows nothing of the weather, or of which path you took. A bird that only passes through looks harder to find than it is, until you say that it does."
    </p>
    <p>
      "It can't tell a winterer from an early migrant. A real arrival before the start date is taken for a winter sighting, and a winterer that you find on or after it is taken for the arrival."
    </p>
  </article>
}
