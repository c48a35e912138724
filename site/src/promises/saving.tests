import ../season_helpers { played }

// A claim says nothing about a call that never returns, so each game is played once.

test "an evening that's saved comes back" { expect save_and_reload(played(:bean, 3)) is not none }
