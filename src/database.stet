// The tables, and the rules that the database keeps whichever route writes to them.
//
// The steps below are a history, and some are undone by later ones, which a comment on each says.
// These are the named rules that hold today, beside the tables' plain keys and checks.
//
// A match
//   one_match_a_week                     Neither team has another that week.
//   match_has_settings                   Settings have begun by its week.
//   match_is_final                       It never changes.
// A sheet
//   captain_submits_for_own_match        Its team is in the match, and its captain sends it.
//   author_is_a_bowler                   Its author is in the league, on any team by now.
//   sheet_begins_pending                 It's pending at first.
//   one_live_sheet                       A team has at most one pending or confirmed for a match.
//   lineup_fits                          No game has more bowlers and absences than places.
//   sheet_is_answered_once               It changes only while it's pending.
//   sheet_is_only_answered               A change ends that, and leaves whose sheet it is alone.
//   opposing_captain_answers             Only the opposing captain confirms or disputes it.
//   never_own_sheet                      Its author may dispute it, but never confirms it.
//   pending_sheet_stays                  It isn't deleted while it's pending.
//   confirmed_sheet_stays                It isn't deleted once it's confirmed.
// A game, or an absence
//   game_belongs_to_its_team             The match has that game, and the team may name the bowler.
//   one_current_game                     A bowler has at most one on a sheet for each game number.
//   score_fits_frames_if_any             Its ten frames give its score, or it has neither.
//   game_comes_with_its_sheet            One that's saved as current is on a pending sheet.
//   sheet_is_sent_whole                  It's also saved in the same transaction as that sheet.
//   game_or_absence_changes_by_approval  Only an approval adds it later, or takes it off.
//   game_goes_with_its_sheet             It's deleted only with its sheet.
// A frame
//   frame_can_be_bowled                  Its balls follow the ten-pin rules.
//   frame_is_final                       It never changes.
//   frame_goes_with_its_game             It's deleted only with its game.
// A correction
//   captain_corrects_confirmed_sheet     A captain of the match asks for it, on a confirmed sheet.
//   old_game_is_as_named                 Its old game has its sheet, bowler and game number.
//   new_game_is_as_named                 So has its new game.
//   correction_begins_pending            It's pending at first.
//   correction_is_decided_once           It changes only while it's pending.
//   correction_stays_as_asked            Nothing but its status changes.
//   approval_takes_effect                Approving it makes its change.
//   correction_is_kept                   It's never deleted.
import server/db
import server/db_rules
import server/idempotency_sql

pub type Migrations {}

// At startup the server runs any of these that it hasn't run before. To change a table, add a step
// at the end, and never edit one that has run. Keep the list above true.
pub Migrations is db.Schema {
  steps = [
    db.app_id("741f1ea529b150e8"),
    idempotency_sql.create_table,
    db.step(
      "create_team",
      "create table team (id bigserial primary key, name text not null unique)",
    ),
    db.step(
      "create_bowler",
      """
        create table bowler (
          id bigserial primary key,
          team_id bigint not null references team,
          name text not null,
          token_hash bytea unique,
          unique (team_id, id));
        alter table team
          add captain_id bigint unique,
          add foreign key (id, captain_id) references bowler (team_id, id)
        """,
    ),
    db.step(
      "create_settings",
      """
        create table settings (
          from_week bigint primary key check (from_week >= 1),
          base bigint not null check (base between 0 and 300),
          percent bigint not null check (percent between 0 and 100))
        """,
    ),
    db.step(
      "create_match",
      """
        create table match (
          id bigserial primary key,
          week bigint not null,
          home_id bigint not null references team,
          away_id bigint not null references team,
          bowlers_per_team bigint not null,
          games_per_bowler bigint not null,
          check (home_id <> away_id));
        create index match_by_week on match (week, id)
        """,
    ),
    db_rules.on_insert(
      "one_match_a_week",
      "match",
      """
        not exists (
          select 1 from match other
          where other.week = new.week and other.id <> new.id
            and (other.home_id in (new.home_id, new.away_id)
              or other.away_id in (new.home_id, new.away_id)))
        """,
      message: "one of those teams already has a match that week",
    ),
    db_rules.on_insert(
      "match_has_settings",
      "match",
      "exists (select 1 from settings where from_week <= new.week)",
      message: "that week has no handicap settings yet",
    ),
    db_rules.on_update("match_is_final", "match", "false"),

    // Two things here no longer hold. `allow_absences` lets a score be null, and
    // `sheet_outlasts_its_authors_move` drops the key that ties a sheet's author to its team.
    db.step(
      "create_sheet",
      """
        create table sheet (
          id bigserial primary key,
          match_id bigint not null references match on delete cascade,
          team_id bigint not null,
          submitted_by bigint not null,
          status text not null default 'pending',
          foreign key (team_id, submitted_by) references bowler (team_id, id));
        create index sheet_by_match on sheet (match_id, team_id);
        create unique index one_live_sheet on sheet (match_id, team_id)
          where status in ('pending', 'confirmed');
        create table game (
          id bigserial primary key,
          sheet_id bigint not null references sheet on delete cascade,
          bowler_id bigint not null references bowler,
          number bigint not null check (number >= 1),
          score bigint not null check (score between 0 and 300),
          is_current boolean not null);
        create index game_by_sheet on game (sheet_id);
        create unique index one_current_game on game (sheet_id, bowler_id, number) where is_current;
        create table frame (
          game_id bigint not null references game on delete cascade,
          number bigint not null check (number between 1 and 10),
          balls bigint[] not null,
          primary key (game_id, number))
        """,
    ),
    db_rules.always(
      "lineup_fits",
      "sheet",
      """
        not exists (
          select 1 from game where game.sheet_id = sheet.id and game.is_current
          group by game.number
          having count(*) > (select bowlers_per_team from match where match.id = sheet.match_id))
        """,
      message: "a game has more bowlers than this match allows",
    ),
    db_rules.on_update("frame_is_final", "frame", "false"),

    // This `never_own_sheet` no longer holds. `author_may_only_dispute` redefines it.
    db.step(
      "answer_sheet",
      """
        alter table sheet
          add answered_by bigint references bowler,
          add check (status in ('pending', 'replaced', 'confirmed', 'disputed')),
          add check ((answered_by is not null) = (status in ('confirmed', 'disputed'))),
          add constraint never_own_sheet check (answered_by <> submitted_by)
        """,
    ),
    db_rules.on_insert("sheet_begins_pending", "sheet", "new.status = 'pending'"),
    db_rules.on_update("sheet_is_answered_once", "sheet", "old.status = 'pending'"),
    db_rules.on_update(
      "opposing_captain_answers",
      "sheet",
      """
        new.answered_by is null or exists (
          select 1 from match join team on team.id in (match.home_id, match.away_id)
          where match.id = new.match_id and team.id <> new.team_id
            and team.captain_id = new.answered_by)
        """,
    ),
    db_rules.on_delete(
      "confirmed_sheet_stays",
      "sheet",
      "old.status <> 'confirmed'",
      message: "that match has confirmed games",
    ),
    db.step(
      "create_correction",
      """
        create table correction (
          id bigserial primary key,
          sheet_id bigint not null references sheet,
          proposed_by bigint not null references bowler,
          reason text not null,
          bowler_id bigint not null references bowler,
          number bigint not null,
          old_game_id bigint references game,
          new_game_id bigint unique references game,
          status text not null default 'pending'
            check (status in ('pending', 'approved', 'rejected')),
          check (old_game_id is not null or new_game_id is not null));
        create index correction_by_sheet on correction (sheet_id);
        create index correction_by_old_game on correction (old_game_id)
        """,
    ),
    db_rules.on_insert("correction_begins_pending", "correction", "new.status = 'pending'"),
    db_rules.on_update("correction_is_decided_once", "correction", "old.status = 'pending'"),

    // A confirmed sheet's games change only by an approved correction.
    db_rules.on_insert(
      "game_comes_with_its_sheet",
      "game",
      "not new.is_current or (select status from sheet where id = new.sheet_id) = 'pending'",
    ),

    // No longer holds: it's dropped for `game_or_absence_changes_by_approval`.
    db_rules.on_update(
      "game_changes_by_approval",
      "game",
      """
        (new.sheet_id, new.bowler_id, new.number, new.score)
          = (old.sheet_id, old.bowler_id, old.number, old.score)
        and case
          when exists (select 1 from correction where old_game_id = new.id and status = 'approved')
            then not new.is_current
          else new.is_current
            and exists (select 1 from correction where new_game_id = new.id and status = 'approved')
        end
        """,
    ),
    db_rules.on_delete(
      "game_goes_with_its_sheet",
      "game",
      "not exists (select 1 from sheet where id = old.sheet_id)",
    ),
    db_rules.on_delete(
      "frame_goes_with_its_game",
      "frame",
      "not exists (select 1 from game where id = old.game_id)",
    ),

    // A saved game can be bowled, and its score is the one that its frames give. These say again
    // what scoring.stet is proved to do, for a route or a program that goes around it.
    db.step(
      "frame_can_be_bowled",
      """
        alter table frame add constraint frame_can_be_bowled check ((
          array_dims(balls) in ('[1:1]', '[1:2]', '[1:3]') and 0 <= all(balls) and 10 >= all(balls)
          and case
            when number < 10 and balls[1] = 10 then cardinality(balls) = 1
            when number < 10 then cardinality(balls) = 2 and balls[1] + balls[2] <= 10
            when balls[1] = 10
              then cardinality(balls) = 3 and (balls[2] = 10 or balls[2] + balls[3] <= 10)
            when balls[1] + balls[2] = 10 then cardinality(balls) = 3
            else cardinality(balls) = 2 and balls[1] + balls[2] < 10
          end) is true) not valid
        """,
    ),
    db.step("check_saved_frames", "alter table frame validate constraint frame_can_be_bowled"),

    // No longer holds: it's dropped for `score_fits_frames_if_any`.
    db_rules.on_insert(
      "score_fits_frames",
      "game",
      """
        (select count(*) = 10 and new.score = sum(ahead.balls[1] + ahead.balls[2]
            + case when ahead.balls[1] + ahead.balls[2] >= 10 then ahead.balls[3] else 0 end)
          from (
            select balls || lead(balls, 1) over (order by number)
              || lead(balls, 2) over (order by number) as balls
            from frame where frame.game_id = new.id) ahead)
        """,
    ),

    // What the secretary approves is what the captain asked for, and is what then happens.
    db.step(
      "index_game_in_slot",
      """
        create unique index concurrently if not exists game_in_slot
          on game (id, sheet_id, bowler_id, number)
        """,
    ),
    db.step(
      "correction_names_its_games",
      """
        alter table correction
          add constraint old_game_is_as_named
            foreign key (old_game_id, sheet_id, bowler_id, number)
            references game (id, sheet_id, bowler_id, number),
          add constraint new_game_is_as_named
            foreign key (new_game_id, sheet_id, bowler_id, number)
            references game (id, sheet_id, bowler_id, number)
        """,
    ),
    db_rules.on_insert(
      "captain_corrects_confirmed_sheet",
      "correction",
      """
        exists (
          select 1 from sheet
          join match on match.id = sheet.match_id
          join team on team.id in (match.home_id, match.away_id)
          where sheet.id = new.sheet_id and sheet.status = 'confirmed'
            and team.captain_id = new.proposed_by)
        """,
    ),
    db_rules.on_update(
      "correction_stays_as_asked",
      "correction",
      """
        (new.id, new.sheet_id, new.proposed_by, new.reason, new.bowler_id, new.number,
          new.old_game_id, new.new_game_id)
        is not distinct from
        (old.id, old.sheet_id, old.proposed_by, old.reason, old.bowler_id, old.number,
          old.old_game_id, old.new_game_id)
        """,
    ),
    db_rules.on_update(
      "approval_takes_effect",
      "correction",
      """
        new.status <> 'approved' or new.new_game_id is not distinct from (
          select game.id from game
          where game.sheet_id = new.sheet_id and game.bowler_id = new.bowler_id
            and game.number = new.number and game.is_current)
        """,
    ),
    db_rules.on_delete("correction_is_kept", "correction", "false"),

    // A sheet is one team's, for one of its matches, and stays as the opposing captain read it.
    db_rules.on_insert(
      "captain_submits_for_own_match",
      "sheet",
      """
        exists (
          select 1 from match join team on team.id in (match.home_id, match.away_id)
          where match.id = new.match_id and team.id = new.team_id
            and team.captain_id = new.submitted_by)
        """,
    ),
    db_rules.on_update(
      "sheet_is_only_answered",
      "sheet",
      """
        new.status <> 'pending'
        and (new.id, new.match_id, new.team_id, new.submitted_by)
          = (old.id, old.match_id, old.team_id, old.submitted_by)
        """,
    ),

    // `xmin` is the transaction that last wrote a row. A savepoint has one of its own, so a sheet
    // and its games mustn't be saved on different sides of one.
    db_rules.on_insert(
      "sheet_is_sent_whole",
      "game",
      """
        not new.is_current or exists (
          select 1 from sheet where sheet.id = new.sheet_id and sheet.xmin = new.xmin)
        """,
    ),

    // No longer holds: it's dropped for `game_belongs_on_its_sheet`, and that in turn for
    // `game_belongs_to_its_team`.
    db_rules.on_insert(
      "game_fits_its_sheet",
      "game",
      """
        exists (
          select 1 from sheet
          join match on match.id = sheet.match_id
          join bowler on bowler.team_id = sheet.team_id
          where sheet.id = new.sheet_id and bowler.id = new.bowler_id
            and new.number <= match.games_per_bowler)
        """,
    ),

    // No longer holds: it's dropped, since bowlers may change teams.
    db_rules.on_update("bowler_stays_on_team", "bowler", "new.team_id = old.team_id"),

    // The defaults are for the settings that had already been saved.
    db.step(
      "settings_for_missing_bowlers",
      """
        alter table settings
          add absent_penalty bigint not null default 10 check (absent_penalty between 0 and 300),
          add vacancy_score bigint not null default 0 check (vacancy_score between 0 and 300),
          add min_bowlers bigint not null default 1 check (min_bowlers between 1 and 10)
        """,
    ),

    // An absence is a row of `game` with no score and no frames, so the rules above about sheets,
    // places and corrections hold for it too. The two that needed a score are replaced, each before
    // it's dropped.
    //
    // Other rules keep a score and its frames from changing, so this is checked just once.
    // `ahead.balls` is a frame's own balls, and then those of the next two frames.
    db_rules.on_insert(
      "score_fits_frames_if_any",
      "game",
      """
        (select case when new.score is null then count(*) = 0
            else count(*) = 10 and new.score = sum(ahead.balls[1] + ahead.balls[2]
              + case when ahead.balls[1] + ahead.balls[2] >= 10 then ahead.balls[3] else 0 end) end
          from (
            select balls || lead(balls, 1) over (order by number)
              || lead(balls, 2) over (order by number) as balls
            from frame where frame.game_id = new.id) ahead)
        """,
    ),
    db_rules.drop("score_fits_frames"),
    db_rules.on_update(
      "game_or_absence_changes_by_approval",
      "game",
      """
        (new.sheet_id, new.bowler_id, new.number, new.score)
          is not distinct from (old.sheet_id, old.bowler_id, old.number, old.score)
        and case
          when exists (select 1 from correction where old_game_id = new.id and status = 'approved')
            then not new.is_current
          else new.is_current
            and exists (select 1 from correction where new_game_id = new.id and status = 'approved')
        end
        """,
    ),
    db_rules.drop("game_changes_by_approval"),

    // An older build would count an absence in an average, so it must not start.
    db.step("allow_absences", "alter table game alter score drop not null").block_rollback(),

    // A sheet's author may leave its team. A captain still can't, because of `team`'s foreign key.
    db.step(
      "sheet_outlasts_its_authors_move",
      """
        alter table sheet
          add constraint author_is_a_bowler foreign key (submitted_by) references bowler not valid,
          drop constraint sheet_team_id_submitted_by_fkey
        """,
    ),
    db.step("check_saved_authors", "alter table sheet validate constraint author_is_a_bowler"),

    // An older build would lose track of what a bowler scored for a former team.
    db_rules.drop("bowler_stays_on_team").block_rollback(),

    // A sheet's author may now come to captain its opponents, with every right but confirming it.
    db.step(
      "author_may_only_dispute",
      """
        alter table sheet
          drop constraint never_own_sheet,
          add constraint never_own_sheet
            check (answered_by <> submitted_by or status = 'disputed') not valid
        """,
    ),
    db.step("check_saved_answers", "alter table sheet validate constraint never_own_sheet"),
    db.step(
      "index_game_by_bowler",
      "create index concurrently if not exists game_by_bowler on game (bowler_id)",
    ),

    // No longer holds: it's dropped for `game_belongs_to_its_team`.
    db_rules.on_insert(
      "game_belongs_on_its_sheet",
      "game",
      """
        exists (
          select 1 from sheet
          join match on match.id = sheet.match_id
          join bowler on bowler.id = new.bowler_id
          where sheet.id = new.sheet_id and new.number <= match.games_per_bowler
            and (bowler.team_id = sheet.team_id or exists (
              select 1 from game earlier
              where earlier.sheet_id = new.sheet_id and earlier.bowler_id = new.bowler_id
                and earlier.id < new.id
                and (earlier.is_current or exists (
                  select 1 from correction
                  where correction.old_game_id = earlier.id and correction.status = 'approved')))))
        """,
    ),
    db_rules.drop("game_fits_its_sheet"),

    // A team may name a bowler who has left, if one of its sheets for the match has or once had a
    // game of theirs. That has to be an earlier one, or two games could vouch for each other.
    // eligibility.stet decides the same for the routes.
    db_rules.on_insert(
      "game_belongs_to_its_team",
      "game",
      """
        exists (
          select 1 from sheet
          join match on match.id = sheet.match_id
          join bowler on bowler.id = new.bowler_id
          where sheet.id = new.sheet_id and new.number <= match.games_per_bowler
            and (bowler.team_id = sheet.team_id or exists (
              select 1 from sheet sent
              join game earlier on earlier.sheet_id = sent.id
              where sent.match_id = sheet.match_id and sent.team_id = sheet.team_id
                and earlier.bowler_id = new.bowler_id and earlier.id < new.id
                and (earlier.is_current or exists (
                  select 1 from correction
                  where correction.old_game_id = earlier.id and correction.status = 'approved')))))
        """,
    ),
    db_rules.drop("game_belongs_on_its_sheet"),

    // A pending sheet can't go along with its match by accident. `cancel_match` discards one by
    // marking it `replaced` first.
    db_rules.on_delete(
      "pending_sheet_stays",
      "sheet",
      "old.status <> 'pending'",
      message: "that match has a pending sheet",
    ),
  ]
}
