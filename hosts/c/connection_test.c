// Talks to the daemon that's built at the path in its argument, over real connections, to see how they
// end. Each talk has a process of its own, and they all run at once.
#include <netinet/in.h>
#include <poll.h>
#include <signal.h>
#include <stdbool.h>
#include <stdint.h>
#include <stdio.h>
#include <stdlib.h>
#include <string.h>
#include <sys/socket.h>
#include <sys/wait.h>
#include <time.h>
#include <unistd.h>

// Times are in milliseconds. The daemon is allowed 5 seconds, and AT_ONCE leaves room for a busy machine.
enum { AT_ONCE = 2000, ALLOWED = 5000, SLACK = 1000 };

#define EXPECT(condition) \
  ((condition) ? (void)0 : (printf("FAILED at line %d, in %s: %s\n", __LINE__, talk_name, #condition), exit(1)))

#define BAD_LINE "AXIS#1:POS 1\n"
#define BAD_LINE_ERROR \
  "error at column 5: this isn't the form of a command (the line is invalid, and may end inside a binary value)\n"
#define BAD_LINE_LOG "closing: the next line can't be found\n"

static const char *stage_path;
static char talk_name[80];

// The sender's side of this talk's daemon.
static struct { pid_t pid; int to, from, log; } stage;

static int64_t now_ms(void) {
  struct timespec now;
  clock_gettime(CLOCK_MONOTONIC, &now);
  return (int64_t)now.tv_sec * 1000 + now.tv_nsec / 1000000;
}

static void sleep_ms(int time) { poll(NULL, 0, time); }

// Returns `count` copies of `part`, between `start` and `end`. It lasts until the talk ends.
static char *repeated(const char *start, const char *part, size_t count, const char *end) {
  char *text = malloc(strlen(start) + strlen(part) * count + strlen(end) + 1);
  EXPECT(text);
  char *at = stpcpy(text, start);
  for (size_t i = 0; i < count; i++) at = stpcpy(at, part);
  strcpy(at, end);
  return text;
}

static char *table(void) { return repeated("SCAN:TABL #44000", "x", 4000, "\n"); }

static char *long_list(void) { return repeated("SCAN:POIN (0.12345", ",0.12345", 999, ")\n"); }

// Makes a connection on loopback, with default options.
static void tcp_pair(int ends[2]) {
  struct sockaddr_in address = {.sin_family = AF_INET, .sin_addr.s_addr = htonl(INADDR_LOOPBACK)};
  socklen_t size = sizeof address;
  int listener = socket(AF_INET, SOCK_STREAM, 0);
  EXPECT(bind(listener, (struct sockaddr *)&address, size) == 0 && listen(listener, 1) == 0);
  EXPECT(getsockname(listener, (struct sockaddr *)&address, &size) == 0);
  ends[0] = socket(AF_INET, SOCK_STREAM, 0);
  EXPECT(connect(ends[0], (struct sockaddr *)&address, size) == 0);
  EXPECT((ends[1] = accept(listener, NULL, NULL)) >= 0);
  close(listener);
}

// Gives `input` and `output` to a new daemon, and keeps `to` and `from`, which are their other ends.
static void start_stage(int to, int input, int output, int from) {
  int log[2];
  EXPECT(pipe(log) == 0 && (stage.pid = fork()) >= 0);
  if (stage.pid == 0) {
    dup2(input, STDIN_FILENO);
    dup2(output, STDOUT_FILENO);
    dup2(log[1], STDERR_FILENO);
    close(to);
    close(from);
    signal(SIGPIPE, SIG_DFL);
    execl(stage_path, stage_path, (char *)NULL);
    _exit(127);
  }

  close(input);
  close(output);
  close(log[1]);
  stage.to = to;
  stage.from = from;
  stage.log = log[0];
}

static void connect_by_tcp(void) {
  int ends[2];
  tcp_pair(ends);
  start_stage(ends[0], ends[1], ends[1], ends[0]);
}

// Sends all of `text` in one write, or as much as the daemon takes before it exits.
static bool send_text(const char *text) { return write(stage.to, text, strlen(text)) == (ssize_t)strlen(text); }

static bool is_readable_within(int file, int time) {
  return poll(&(struct pollfd){.fd = file, .events = POLLIN}, 1, time) == 1;
}

static bool reads(int file, const char *expected) {
  for (ssize_t size; *expected; expected += size) {
    char bytes[4096];
    size_t wanted = strnlen(expected, sizeof bytes);
    if (!is_readable_within(file, AT_ONCE) || (size = read(file, bytes, wanted)) <= 0) return false;
    if (memcmp(bytes, expected, size)) return false;
  }

  return true;
}

// Whether `file` has an ordinary end next, and not more bytes, a reset or a wait.
static bool ends_at_once(int file) { return is_readable_within(file, AT_ONCE) && read(file, &(char){0}, 1) == 0; }

// Sends `chatter` after each `pause`, until the daemon exits.
static void expect_exit_by(int64_t deadline, const char *log, const char *chatter, int pause) {
  int status;
  while (waitpid(stage.pid, &status, WNOHANG) == 0) {
    EXPECT(now_ms() < deadline);
    sleep_ms(pause);
    send_text(chatter);
  }

  EXPECT(now_ms() < deadline && WIFEXITED(status) && WEXITSTATUS(status) == 1);
  EXPECT(reads(stage.log, log) && ends_at_once(stage.log));
}

static void hang_up_and_expect_exit(const char *log) {
  close(stage.to);
  stage.to = -1;
  expect_exit_by(now_ms() + AT_ONCE, log, "", 10);
}

static void send_tables_around_a_bad_line(void) {
  connect_by_tcp();
  EXPECT(send_text("AXIS1:POS?\n") && reads(stage.from, "0\n"));
  send_text(repeated(repeated("", table(), 20, BAD_LINE), table(), 20, ""));
  EXPECT(reads(stage.from, repeated("", "loaded 4000 bytes\n", 20, BAD_LINE_ERROR)));
  EXPECT(ends_at_once(stage.from));
  hang_up_and_expect_exit(BAD_LINE_LOG);
}

static void read_long_replies_late(void) {
  connect_by_tcp();
  send_text(repeated("SCAN:POIN (1000*0.12345)\n", "SCAN:POIN?\n", 20, BAD_LINE));
  sleep_ms(100);
  send_text("AXIS1:POS?\n");
  sleep_ms(100);
  EXPECT(reads(stage.from, repeated("loaded 1000 points\n", long_list(), 20, BAD_LINE_ERROR)));
  EXPECT(ends_at_once(stage.from));
  hang_up_and_expect_exit(BAD_LINE_LOG);
}

static void keep_sending_spaces(void) {
  connect_by_tcp();
  send_text(BAD_LINE);
  expect_exit_by(now_ms() + ALLOWED + SLACK, BAD_LINE_LOG, " ", 100);
}

static void start_talk(const char *name, void (*talk)(void)) {
  snprintf(talk_name, sizeof talk_name, "%s", name);
  pid_t pid = fork();
  EXPECT(pid >= 0);
  if (pid > 0) return;
  alarm(60);
  talk();
  exit(0);
}

#define START_TALK(talk) start_talk(#talk, talk)

int main(int count, char **arguments) {
  EXPECT(count == 2);
  stage_path = arguments[1];
  signal(SIGPIPE, SIG_IGN);

  START_TALK(send_tables_around_a_bad_line);
  START_TALK(read_long_replies_late);
  START_TALK(keep_sending_spaces);

  int failed_count = 0;
  for (int status; wait(&status) > 0;) failed_count += status != 0;
  if (failed_count > 0) printf("FAILED: %d talks\n", failed_count);
  return failed_count > 0;
}
