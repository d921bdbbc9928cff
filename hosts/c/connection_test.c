// Talks to the daemon that's built at the path in its argument, over real connections, to see how they
// end. Each talk has a process of its own, and they all run at once.
#include <netinet/in.h>
#include <poll.h>
#include <signal.h>
#include <stdbool.h>
#include <stdint.h>
#include <stdio.h>
#include <stdlib.h>
#include <string.h>
#include <sys/socket.h>
#include <sys/wait.h>
#include <time.h>
#include <unistd.h>

#include "literals.h"
#include "testing.h"

// Times are in milliseconds. The daemon is allowed 5 seconds, and AT_ONCE leaves room for a busy machine.
enum { AT_ONCE = 2000, ALLOWED = 5000, SLACK = 1000 };

#define BAD_LINE "AXIS#1:POS 1\n"
#define BAD_LINE_ERROR \
  "error at column 5: this isn't the form of a command (the line is invalid, and may end inside a binary value)\n"
#define BAD_LINE_LOG "closing: the next line can't be found\n"

typedef enum { TCP, UNIX_SOCKET, PIPES, TRANSPORT_COUNT } Transport;

#define DROPPED(why) .error = "error: " why "\n", .log = "closing: " why "\n"

// Each way that a line can cost the connection.
static const struct Ending {
  const char *line;
  const char *filler;  // If there's one, the line goes on with 10,000 of it.
  const char *rest;    // If there's one, the sender stalls before it.
  bool ends_input;
  const char *error, *log;
} endings[] = {
  {.line = BAD_LINE, .error = BAD_LINE_ERROR, .log = BAD_LINE_LOG},
  {
    .line = "AXIS1:POS?;GO '#15'\n",
    .error = "error at column 12: no such command in this branch (the line is invalid, and may end inside a binary value)\n",
    .log = BAD_LINE_LOG,
  },
  {.line = "AXIS1:POS?;POS 1", .rest = "5\n", DROPPED("a line was left unfinished")},
  {.line = "AXIS1:POS?;:SCAN:POIN (0", .filler = ",0.12345", DROPPED("a line is too long")},
  {.line = "SCAN:TABL #6110000", .filler = "\nAXIS1:POS?", DROPPED("a line is too long")},
  {.line = "AXIS1:POS?", .ends_input = true, DROPPED("the last line was cut off")},
  {.line = "SCAN:TABL #299\nAXIS1:POS?\n", .ends_input = true, DROPPED("the last line was cut off")},
};

// What the next talk is to try, if it can try several things.
static struct Plan {
  const struct Ending *ending;
  Transport transport;
  size_t lines_after;
  int read_delay;
} plan = {.ending = endings};

static const char *stage_path;

// The sender's side of this talk's daemon.
static struct { pid_t pid; int to, from, log; } stage;

static int64_t now_ms(void) {
  struct timespec now;
  clock_gettime(CLOCK_MONOTONIC, &now);
  return (int64_t)now.tv_sec * 1000 + now.tv_nsec / 1000000;
}

static void sleep_ms(int time) { poll(NULL, 0, time); }

static char *table(void) { return repeated("SCAN:TABL #44000", "x", 4000, "\n"); }

static char *long_list(void) { return repeated("SCAN:POIN (0.12345", ",0.12345", 999, ")\n"); }

// Makes a connection with default options. For TCP, it's on loopback.
static void make_sockets(Transport transport, int ends[2]) {
  if (transport == UNIX_SOCKET) {
    EXPECT(socketpair(AF_UNIX, SOCK_STREAM, 0, ends) == 0);
    return;
  }

  struct sockaddr_in address = {.sin_family = AF_INET, .sin_addr.s_addr = htonl(INADDR_LOOPBACK)};
  socklen_t size = sizeof address;
  int listener = socket(AF_INET, SOCK_STREAM, 0);
  EXPECT(bind(listener, (struct sockaddr *)&address, size) == 0 && listen(listener, 1) == 0);
  EXPECT(getsockname(listener, (struct sockaddr *)&address, &size) == 0);
  ends[0] = socket(AF_INET, SOCK_STREAM, 0);
  EXPECT(connect(ends[0], (struct sockaddr *)&address, size) == 0);
  EXPECT((ends[1] = accept(listener, NULL, NULL)) >= 0);
  close(listener);
}

// Gives `input` and `output` to a new daemon, and keeps `to` and `from`, which are their other ends.
static void start_stage(int to, int input, int output, int from) {
  int log[2];
  EXPECT(pipe(log) == 0 && (stage.pid = fork()) >= 0);
  if (stage.pid == 0) {
    dup2(input, STDIN_FILENO);
    dup2(output, STDOUT_FILENO);
    dup2(log[1], STDERR_FILENO);
    close(to);
    close(from);
    signal(SIGPIPE, SIG_DFL);
    execl(stage_path, stage_path, (char *)NULL);
    _exit(127);
  }

  close(input);
  close(output);
  close(log[1]);
  stage.to = to;
  stage.from = from;
  stage.log = log[0];
}

static void connect_by(Transport transport) {
  int ends[2], back[2];
  if (transport == PIPES) {
    EXPECT(pipe(ends) == 0 && pipe(back) == 0);
    start_stage(ends[1], ends[0], back[1], back[0]);
  } else {
    make_sockets(transport, ends);
    start_stage(ends[0], ends[1], ends[1], ends[0]);
  }
}

// Sends all of `text` in one write, or as much as the daemon takes before it exits.
static bool send_text(const char *text) {
  size_t size = strlen(text);
  return size == 0 || write(stage.to, text, size) == (ssize_t)size;
}

static bool is_readable_within(int file, int time) {
  return poll(&(struct pollfd){.fd = file, .events = POLLIN}, 1, time) == 1;
}

static bool reads(int file, const char *expected) {
  for (ssize_t size; *expected; expected += size) {
    char bytes[4096];
    size_t wanted = strnlen(expected, sizeof bytes);
    if (!is_readable_within(file, AT_ONCE) || (size = read(file, bytes, wanted)) <= 0) return false;
    if (memcmp(bytes, expected, size)) return false;
  }

  return true;
}

// Whether `file` has an ordinary end next, and not more bytes, a reset or a wait.
static bool ends_at_once(int file) { return is_readable_within(file, AT_ONCE) && read(file, &(char){0}, 1) == 0; }

// Sends `chatter` after each `pause`, until the daemon exits.
static void expect_exit_by(int64_t deadline, const char *log, const char *chatter, int pause) {
  int status;
  while (waitpid(stage.pid, &status, WNOHANG) == 0) {
    EXPECT(now_ms() < deadline);
    sleep_ms(pause);
    send_text(chatter);
  }

  EXPECT(now_ms() < deadline && WIFEXITED(status) && WEXITSTATUS(status) == 1);
  EXPECT(reads(stage.log, log) && ends_at_once(stage.log));
}

static void hang_up_and_expect_exit(const char *log) {
  close(stage.to);
  stage.to = -1;
  expect_exit_by(now_ms() + AT_ONCE, log, "", 10);
}

static void send_tables_around_a_bad_line(void) {
  connect_by(TCP);
  EXPECT(send_text("AXIS1:POS?\n") && reads(stage.from, "0\n"));
  send_text(repeated(repeated("", table(), 20, BAD_LINE), table(), 20, ""));
  EXPECT(reads(stage.from, repeated("", "loaded 4000 bytes\n", 20, BAD_LINE_ERROR)));
  EXPECT(ends_at_once(stage.from));
  hang_up_and_expect_exit(BAD_LINE_LOG);
}

static void read_long_replies_late(void) {
  connect_by(TCP);
  send_text(repeated("SCAN:POIN (1000*0.12345)\n", "SCAN:POIN?\n", 20, BAD_LINE));
  sleep_ms(100);
  send_text("AXIS1:POS?\n");
  sleep_ms(100);
  EXPECT(reads(stage.from, repeated("loaded 1000 points\n", long_list(), 20, BAD_LINE_ERROR)));
  EXPECT(ends_at_once(stage.from));
  hang_up_and_expect_exit(BAD_LINE_LOG);
}

static void keep_sending_spaces(void) {
  connect_by(TCP);
  send_text(BAD_LINE);
  expect_exit_by(now_ms() + ALLOWED + SLACK, BAD_LINE_LOG, " ", 100);
}

static void send_one_byte_too_many(void) {
  connect_by(TCP);
  EXPECT(send_text(repeated("AXIS1:POS?", " ", 65525, "\n")) && reads(stage.from, "0\n"));
  send_text(repeated("AXIS1:POS?", " ", 65526, "\n"));
  EXPECT(reads(stage.from, "error: a line is too long\n") && ends_at_once(stage.from));
  hang_up_and_expect_exit("closing: a line is too long\n");
}

static void send_last_line(void) {
  send_text(plan.ending->filler ? repeated(plan.ending->line, plan.ending->filler, 10000, "") : plan.ending->line);
  if (!plan.ending->ends_input) return;
  if (plan.transport == PIPES) close(stage.to);
  else shutdown(stage.to, SHUT_WR);
  stage.to = -1;
}

// Sends the line that's to cost the connection, and waits until the daemon has logged that it did.
static void send_ending(void) {
  send_last_line();
  EXPECT(is_readable_within(stage.log, AT_ONCE + (plan.ending->rest ? ALLOWED : 0)));
  if (plan.ending->rest) send_text(plan.ending->rest);
}

// The sender reads nothing until it has sent everything. It gets just the replies that it's owed.
static void be_told_everything(void) {
  connect_by(plan.transport);
  char *after = repeated("", "AXIS1:POS?\n", plan.lines_after, "");
  EXPECT(send_text(repeated("SCAN:POIN (1000*0.12345)\n", "SCAN:POIN?\n", 5, "")));
  send_ending();
  EXPECT(send_text(after) || plan.transport == PIPES);
  sleep_ms(plan.read_delay);

  EXPECT(reads(stage.from, repeated("loaded 1000 points\n", long_list(), 5, plan.ending->error)));
  EXPECT(ends_at_once(stage.from));
  if (plan.transport == PIPES) expect_exit_by(now_ms() + AT_ONCE, plan.ending->log, "", 10);
  else hang_up_and_expect_exit(plan.ending->log);
}

static void never_hang_up(void) {
  connect_by(plan.transport);
  send_ending();
  expect_exit_by(now_ms() + (plan.transport == PIPES ? AT_ONCE : ALLOWED + SLACK), plan.ending->log, "", 10);
}

// There's nobody left to tell, but the daemon still logs why it closed.
static void leave_before_the_error(void) {
  connect_by(plan.transport);
  send_text(plan.ending->line);
  if (plan.transport == PIPES) close(stage.from);
  hang_up_and_expect_exit(plan.ending->log);
}

static void flood(void) {
  connect_by(TCP);
  send_text(BAD_LINE);
  expect_exit_by(now_ms() + ALLOWED + SLACK, BAD_LINE_LOG, repeated("", "AXIS1:POS?\n", 10000, ""), 0);
}

// The connection is already full of replies that the sender never reads, so the error can't be sent.
static void leave_no_room_for_the_error(void) {
  int ends[2];
  make_sockets(plan.transport, ends);
  for (char *reply = long_list(); send(ends[1], reply, strlen(reply), MSG_DONTWAIT) > 0;) continue;
  start_stage(ends[0], ends[1], ends[1], ends[0]);
  send_last_line();
  expect_exit_by(now_ms() + (plan.ending->rest ? ALLOWED : 0) + ALLOWED + SLACK, plan.ending->log, "", 10);
}

static void start_talk(const char *name, void (*talk)(void)) {
  snprintf(test_name, sizeof test_name, "%s (ending %zu, transport %d, %zu more lines, read after %d ms)", name,
           (size_t)(plan.ending - endings), plan.transport, plan.lines_after, plan.read_delay);
  pid_t pid = fork();
  EXPECT(pid >= 0);
  if (pid > 0) return;
  alarm(60);
  talk();
  exit(0);
}

#define START_TALK(talk) start_talk(#talk, talk)

// Tries the plan's ending with more lines after it, if it can have any, and with a prompt and a late reader.
static void start_talks_to_be_told_everything(void) {
  // A million lines are more than a connection can hold, so they're only sent if the daemon takes them.
  static const size_t line_counts[] = {0, 1, 1000000};
  static const int read_delays[] = {0, ALLOWED - AT_ONCE};
  for (size_t i = 0; i < COUNT(line_counts); i++) {
    if (line_counts[i] > 0 && plan.ending->ends_input) continue;
    for (size_t j = 0; j < COUNT(read_delays); j++) {
      plan.lines_after = line_counts[i];
      plan.read_delay = read_delays[j];
      START_TALK(be_told_everything);
    }
  }
}

int main(int count, char **arguments) {
  EXPECT(count == 2);
  stage_path = arguments[1];
  signal(SIGPIPE, SIG_IGN);

  START_TALK(send_tables_around_a_bad_line);
  START_TALK(read_long_replies_late);
  START_TALK(keep_sending_spaces);
  START_TALK(send_one_byte_too_many);
  START_TALK(flood);

  for (size_t i = 0; i < COUNT(endings); i++) {
    for (Transport transport = 0; transport < TRANSPORT_COUNT; transport++) {
      plan = (struct Plan){.ending = &endings[i], .transport = transport};
      START_TALK(never_hang_up);
      if (transport != PIPES) START_TALK(leave_no_room_for_the_error);
      if (endings[i].ends_input) START_TALK(leave_before_the_error);
      start_talks_to_be_told_everything();
    }
  }

  int failed_count = 0;
  for (int status; wait(&status) > 0;) failed_count += status != 0;
  if (failed_count > 0) printf("FAILED: %d talks\n", failed_count);
  return failed_count > 0;
}
