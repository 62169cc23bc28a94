// Handles one connection. A write gets its reply only once it's on disk.
import cores
import error
import net
import server/auth_throttle
import server/config
import server/listener
import server/rules
import server/saved_state
import server/slots
import ./protocol
import ./rejection { Rejection }
import ./reports
import ./retest
import ./site { Name }
import ./site_map { SiteMap }
import ./state { database, State }

const max_greeting_size = 1_024

// This leaves room for the largest declaration.
const max_line_size = 256 << 10

const max_reports = 2
const report_wait = 30s

pub const options: listener.Options = listener.Options {
  idle_timeout: 30m,  // An auditor may stop to take notes.
  request_read_timeout: 30s,
  shutdown_timeout: 4s,
  files_per_connection: 0,
}

// Who is connected, and which site they're auditing. Only `sign_in` makes one.
check Visitor { auditor: Text, site_name: Name }

fn sign_in(socket: net.Conn, line: [u8], tokens: config.Tokens) -> Visitor {
  greeting = protocol.parse_greeting(line)
  match auth_throttle.verify_token_text(socket, greeting.token, tokens) {
    :valid(auditor) => Visitor { auditor, site_name: greeting.site_name }
    :invalid => fail Rejection.denied
    :try_later => fail Rejection.busy
  }
}

pub fn handle_connection(edit connection: listener.Connection, tokens: config.Tokens) {
  // **Tokens.** Nothing is read or changed until this connection has given a valid one.
  claim never uses saved_state.Store except [respond]
  claim before respond(visitor, _) {
    any auth_throttle.verify_token_text(_, _, _) returned outcome {
      outcome == :valid(visitor.auditor)
    }
  }

  greeting = connection.read_line(max_greeting_size)
  visitor = sign_in(connection.socket, greeting, tokens) catch reason {
    return connection.send("ERR {reason.name}\n")
  }

  send_now(edit connection, "OK")

  loop {
    connection.mark_idle()  // A shutdown doesn't wait for a connection that is between requests.
    line = connection.read_line(max_line_size)
    reply = respond(visitor, protocol.parse(line)) catch e {
      match e {
        // The client may be speaking another protocol, so its later lines mustn't run as commands.
        Rejection(:unknown) => return connection.send("ERR unknown\n")
        Rejection(reason) => "ERR {reason.name}"
        error.Error(failure) => {
          Log.line("can't save a change: {failure}")
          return connection.send("ERR down\n")
        }
      }
    }

    send_now(edit connection, reply)
  }
}

// `send` alone would hold a reply back behind the next request, which may wait for the disk or for
// a report.
fn send_now(edit connection: listener.Connection, reply: Str) {
  connection.send("{reply}\n")
  connection.flush()
}

fn respond(visitor: Visitor, request: protocol.Request) -> Text {
  // **Saving.** An event or a declaration is only acknowledged once a change has stored it.
  claim if succeeds and request is :record(_, _) {
    saved_state.Database.change returned _ and State.record returned _
  }

  claim if succeeds and request is :declare(_, _) {
    saved_state.Database.change returned _ and State.declare returned _
  }

  // It's stored as it was sent, on the visitor's site, and as their own.
  claim before State.record(_, key, event, _) {
    request is :record(session, sent)
      and event == sent
      and key == (visitor.site_name, visitor.auditor, session)
  }

  claim before State.declare(_, name, auditor, page_state, declaration, _) {
    name == visitor.site_name
      and auditor == visitor.auditor
      and request == :declare(page_state, declaration)
  }

  // **Reports.** They only read the visitor's site, and the one that a retest names.
  claim before SiteMap.new(_, name) {
    name == visitor.site_name or (request is :retest(earlier, _, _) and name == earlier)
  }

  // **Retests.** They store nothing.
  claim if request is :retest(_, _, _) { saved_state.Database.change never called }

  site_name = visitor.site_name
  match request {
    :declare(page_state, declaration) => {
      database.change(rules.no_caller(), (state, _) => {
        state.declare(site_name, visitor.auditor, page_state, declaration)
      })

      "OK"
    }
    :record(session, event) => {
      observation = database.change(rules.no_caller(), (state, _) => {
        state.record((site_name, visitor.auditor, session), event)
      })

      match observation {
        :ignored => "OK old"
        :conflict => "ERR conflict"
        :landed(_) | :came_back(_) => "OK unjoined"
        :loaded(_) | :focused(_) | :typed_in_place | :moved(_, _, _) => "OK"
      }
    }
    :resume(session) =>
      "OK {database.state().session((site_name, visitor.auditor, session)).last_number}"
    :query(query, skip) => report(state => reports.run(SiteMap(state, site_name), query, skip))
    :retest(earlier, scope, skip) => {
      if earlier == site_name or not database.state().has_states(earlier) { fail Rejection.bad }
      report(state => retest.run(SiteMap(state, earlier), SiteMap(state, site_name), scope, skip))
    }
  }
}

// A report holds a copy of each site that it reads, so only a few run at once. Each works beside
// the connections, so that events are still collected meanwhile.
fn report(work: pure fn(State) -> Text) -> Text {
  reply = slots.run_when_free("reports", () => max_reports, report_wait, () => {
    state = database.state()
    cores.compute(() => work(state))
  }) else fail Rejection.busy

  reply else fail Rejection.busy
}

pub fn send_goodbye(socket: net.Conn, reason: listener.EndReason) {
  match reason {
    :full => _ = Net.write(socket, "ERR busy\n")
    :too_long => _ = Net.write(socket, "ERR long\n")
    :draining | :idle | :stopped(_) | :closed | :aborted => {}
  }
}
