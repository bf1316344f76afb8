// The report that --check prints for a member's plan.
import server/scenarios { CommandResult }
import ../main { checked, with_tool }

test "a plan is marked in any order, and lines that nothing reaches are ignored" with scenarios {
  plan = """
    # Eight coins
    lr: 4 Light
    L:  4 V 5

    Start: 3 1 2 v 4 5 6
      E: 7 v 8
    EE: 1 light
    R: 1 v 3

    """

  stdout = """
    start: 1 2 3 v 4 5 6 splits 8 into 3/2/3
    L: 4 v 5 splits 3 into 1/1/1
    LL: coin 5 is light
    LE: coin 6 is light
    LR: coin 4 is light
    E: 7 v 8 splits 2 into 1/0/1
    EL: coin 8 is light
    ER: coin 7 is light
    R: 1 v 3 splits 3 into 1/1/1
    RL: coin 3 is light
    RE: coin 2 is light
    RR: coin 1 is light
    Right: 8 of 8 found in time.

    """

  with_tool(() => {
    expect checked(plan, "-c 8 -f light") == CommandResult { exit_code: 0, stdout }
  })
}

test "a card's own options mark another right plan for the dozen" with scenarios {
  plan = """
    start: 1 2 3 4 v 5 6 7 8
    L: 1 2 5 v 3 4 6
    LL: 1 v 2
    LE: 7 v 8
    LR: 3 v 4
    E: 9 10 11 v 1 2 3
    EL: 9 v 10
    EE: 12 v 1
    ER: 9 v 10
    R: 1 2 5 v 3 4 6
    RL: 3 v 4
    RE: 7 v 8
    RR: 1 v 2

    """

  stdout = """
    start: 1 2 3 4 v 5 6 7 8 splits 24 into 8/8/8
    L: 1 2 5 v 3 4 6 splits 8 into 3/2/3
    LL: 1 v 2 splits 3 into 1/1/1
    LLL: coin 1 is heavy
    LLE: coin 6 is light
    LLR: coin 2 is heavy
    LE: 7 v 8 splits 2 into 1/0/1
    LEL: coin 8 is light
    LER: coin 7 is light
    LR: 3 v 4 splits 3 into 1/1/1
    LRL: coin 3 is heavy
    LRE: coin 5 is light
    LRR: coin 4 is heavy
    E: 9 10 11 v 1 2 3 splits 8 into 3/2/3
    EL: 9 v 10 splits 3 into 1/1/1
    ELL: coin 9 is heavy
    ELE: coin 11 is heavy
    ELR: coin 10 is heavy
    EE: 12 v 1 splits 2 into 1/0/1
    EEL: coin 12 is heavy
    EER: coin 12 is light
    ER: 9 v 10 splits 3 into 1/1/1
    ERL: coin 10 is light
    ERE: coin 11 is light
    ERR: coin 9 is light
    R: 1 2 5 v 3 4 6 splits 8 into 3/2/3
    RL: 3 v 4 splits 3 into 1/1/1
    RLL: coin 4 is light
    RLE: coin 5 is heavy
    RLR: coin 3 is light
    RE: 7 v 8 splits 2 into 1/0/1
    REL: coin 7 is heavy
    RER: coin 8 is heavy
    RR: 1 v 2 splits 3 into 1/1/1
    RRL: coin 2 is light
    RRE: coin 6 is heavy
    RRR: coin 1 is light
    Right: 24 of 24 found in time.

    """

  with_tool(() => {
    expect checked(plan, "--coins 12 --fault unknown --weighings 3 --cases 8 --seed 5")
      == CommandResult { exit_code: 0, stdout }
  })
}

test "a weighing that spoils the job is a mistake" with scenarios {
  plan = "start: 1 2 3 v 4 5 6\nL: 1 2 3 v 7 8 9\nE: 7 8 9 v 10 11 12\nR: 1 v 2\n"

  stdout = """
    start: 1 2 3 v 4 5 6 splits 24 into 6/12/6; mistake: E takes 3 more, with 2 left
    L: 1 2 3 v 7 8 9 splits 6 into 3/3/0
    LL: unfinished: 1 heavy, 2 heavy, 3 heavy; takes 1 more
    LE: unfinished: 4 light, 5 light, 6 light; takes 1 more
    E: 7 8 9 v 10 11 12 splits 12 into 6/0/6
    EL: unfinished: 7 heavy, 8 heavy, 9 heavy, 10 light, 11 light, 12 light; takes 2 more
    ER: unfinished: 7 light, 8 light, 9 light, 10 heavy, 11 heavy, 12 heavy; takes 2 more
    R: 1 v 2 splits 6 into 1/4/1; mistake: E takes 2 more, with 1 left
    RL: coin 2 is light
    RE: unfinished: 3 light, 4 heavy, 5 heavy, 6 heavy; takes 2 more
    RR: coin 1 is light
    Not right: 2 of 24 found in time.

    """

  with_tool(() => {
    expect checked(plan, "") == CommandResult { exit_code: 4, stdout }
  })
}

test "wrong names, guesses and coins that are found too late don't count" with scenarios {
  plan = "start: 1 2 v g 3\nL: 1 v 2\nLL: 1 light\nLE: 3 light\nE: 4 heavy\nR: 1 v G\nRE: 2 v G\n"

  stdout = """
    start: 1 2 v 3 G splits 8 into 3/2/3
    L: 1 v 2 splits 3 into 1/1/1
    LL: wrong: says 1 light, but coin 1 is heavy
    LE: coin 3 is light
    LR: coin 2 is heavy
    E: unfinished: 4 heavy, 4 light; takes 1 more
    R: 1 v G splits 3 into 0/2/1; mistake: E takes 1 more, with 0 left
    RE: 2 v G splits 2 into 0/1/1; over the limit
    REE: coin 3 is heavy
    RER: coin 2 is light
    RR: coin 1 is light
    Not right: 3 of 8 found in time.

    """

  with_tool(() => {
    expect checked(plan, "-c 4 -g") == CommandResult { exit_code: 4, stdout }
  })
}

test "naming G, or a weight that the puzzle rules out, is wrong and not a bad line" with scenarios {
  plan = "start:01 v G\nL: G heavy\nE: 2 v G\nEL: 2 light\nEE: 3 v 4\n"

  stdout = """
    start: 1 v G splits 4 into 1/3/0
    L: wrong: says G heavy, but coin 1 is heavy
    E: 2 v G splits 3 into 1/2/0
    EL: wrong: says 2 light, but coin 2 is heavy
    EE: 3 v 4 splits 2 into 1/0/1
    EEL: coin 3 is heavy
    EER: coin 4 is heavy
    Not right: 2 of 4 found in time.

    """

  with_tool(() => {
    expect checked(plan, "-c 4 -f heavy -g -w 3") == CommandResult { exit_code: 4, stdout }
  })
}

test "a coin that's singled out, and then weighed past the limit, isn't found in time"
    with scenarios {
  stdout = """
    start: 1 v 2 splits 3 into 1/1/1
    L: 2 v 3 splits 1 into 0/0/1; over the limit
    LR: coin 2 is light
    E: coin 3 is light
    R: coin 1 is light
    Not right: 2 of 3 found in time.

    """

  with_tool(() => {
    expect checked("start: 1 v 2\nL: 2 v 3\n", "-c 3 -f light")
      == CommandResult { exit_code: 4, stdout }
  })
}

test "a plan with no steps is unfinished" with scenarios {
  plan = "# Nothing yet\n"

  stdout = """
    start: unfinished: 1 heavy, 1 light, 2 heavy, 2 light, 3 heavy, 3 light, 4 heavy, 4 light; takes 3 more
    Not right: 0 of 8 found in time.

    """

  with_tool(() => {
    expect checked(plan, "-c 4") == CommandResult { exit_code: 4, stdout }
  })
}
