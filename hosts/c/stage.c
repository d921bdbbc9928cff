// A small control daemon. Standard input and output stand in for its socket, and an array for its
// motors.
#include <errno.h>
#include <poll.h>
#include <signal.h>
#include <stdio.h>
#include <string.h>
#include <sys/socket.h>
#include <time.h>
#include <unistd.h>

#include "literals.h"
#include "posline.h"

enum { AXIS_COUNT = 3, MAX_POINTS = 1000, RECEIVE_LIMIT = 1 << 16 };
enum { LINE_TIME_LIMIT_MS = 5000, CLOSING_TIME_LIMIT_MS = 5000 };

#define AXES LIST(posline_IntRange, {.min = 1, .max = AXIS_COUNT})
#define UNITS(whole, thousandth) LIST(posline_Unit, {TEXT(whole), 0}, {TEXT(thousandth), -3})
#define MILLIMETERS {.min = -50, .max = 50, .units = UNITS("mm", "um")}
#define SPEED {.min = 0.001, .max = 10, .units = UNITS("mm/s", "um/s")}

typedef enum { SET_POSITION, GET_POSITION, SET_VELOCITY, SET_POINTS, GET_POINTS, SET_TABLE, GET_SETUP } Action;

static const posline_Declaration declarations[] = {
  [SET_POSITION] = {
    .name = TEXT("AXIS#:POSition"),
    .numbers = AXES,
    .parameters = LIST(posline_Parameter, {.kind = posline_Parameter_number, .number = MILLIMETERS}),
  },
  [GET_POSITION] = {.name = TEXT("AXIS#:POSition?"), .numbers = AXES},
  [SET_VELOCITY] = {
    .name = TEXT("AXIS#:VELocity"),
    .numbers = AXES,
    .parameters = LIST(posline_Parameter, {.kind = posline_Parameter_number, .number = SPEED}),
  },
  [SET_POINTS] = {
    .name = TEXT("SCAN:POINts"),
    .parameters = LIST(posline_Parameter,
                       {.kind = posline_Parameter_numbers, .numbers = {.item = MILLIMETERS, .max_count = MAX_POINTS}}),
  },
  [GET_POINTS] = {.name = TEXT("SCAN:POINts?")},
  [SET_TABLE] = {
    .name = TEXT("SCAN:TABLe"),
    .parameters = LIST(posline_Parameter, {.kind = posline_Parameter_binary, .binary = 4096}),
  },
  [GET_SETUP] = {.name = TEXT("SETup?")},
};

static struct { double position, velocity; } motors[AXIS_COUNT] = {{0, 1}, {0, 1}, {0, 1}};
static struct { double points[MAX_POINTS]; size_t count; } scan;

static void send_batch(const posline_Tree *tree, posline_CommandSlice batch, int64_t limit) {
  posline_LineListOrBatchError lines = posline_write(tree, batch, limit);
  if (lines.kind == posline_LineListOrBatchError_failed) {
    posline_Str why = posline_Problem_message(lines.failed.problem);
    printf("error: %.*s\n", (int)why.size, why.data);
    return;
  }

  for (size_t i = 0; i < lines.ok.size; i++) fwrite(lines.ok.data[i].bytes.data, 1, lines.ok.data[i].bytes.size, stdout);
  posline_drop_LineList(&lines.ok);
}

// Replies with the lines that would put every motor back as it is now.
static void send_setup(const posline_Tree *tree) {
  enum { SETUP_LINE_LIMIT = 48 };
  int64_t axes[2 * AXIS_COUNT];
  posline_Value values[2 * AXIS_COUNT];
  posline_Command batch[2 * AXIS_COUNT];
  for (size_t i = 0; i < COUNT(batch); i++) {
    bool is_velocity = i % 2 == 0;
    axes[i] = i / 2 + 1;
    values[i] = (posline_Value){
      .kind = posline_Value_number,
      .number = is_velocity ? motors[i / 2].velocity : motors[i / 2].position,
    };
    batch[i] = (posline_Command){
      .name = declarations[is_velocity ? SET_VELOCITY : SET_POSITION].name,
      .numbers = {.data = &axes[i], .size = 1},
      .values = {.data = &values[i], .size = 1},
    };
  }

  send_batch(tree, (posline_CommandSlice){batch, COUNT(batch)}, SETUP_LINE_LIMIT);
}

static void load_points(const double *points, size_t count) {
  for (size_t i = 0; i < count; i++) scan.points[i] = points[i];
  scan.count = count;
  printf("loaded %zu points\n", count);
}

// Replies with the line that would load the same points again, so it has to fit the receive buffer.
static void send_points(const posline_Tree *tree) {
  posline_Value points = {.kind = posline_Value_numbers, .numbers = {.data = scan.points, .size = scan.count}};
  posline_Command load = {.name = declarations[SET_POINTS].name, .values = {.data = &points, .size = 1}};
  send_batch(tree, (posline_CommandSlice){&load, 1}, RECEIVE_LIMIT);
}

// The command matches its declaration, so its numbers and values need no checks here.
static void execute(const posline_Tree *tree, const posline_Command *command) {
  const int64_t *numbers = command->numbers.data;
  const posline_Value *values = command->values.data;
  switch ((Action)posline_Tree_position(tree, (posline_Str){command->name.data, command->name.size}).value) {
    case SET_POSITION: motors[numbers[0] - 1].position = values[0].number; break;
    case GET_POSITION: printf("%.15g\n", motors[numbers[0] - 1].position); break;
    case SET_VELOCITY: motors[numbers[0] - 1].velocity = values[0].number; break;
    case SET_POINTS: load_points(values[0].numbers.data, values[0].numbers.size); break;
    case GET_POINTS: send_points(tree); break;
    case SET_TABLE: printf("loaded %zu bytes\n", values[0].binary.size); break;
    case GET_SETUP: send_setup(tree); break;
  }
}

static void send_refusal(posline_LineError error) {
  posline_Str why = posline_Problem_message(error.found);
  printf("error at column %lld: %.*s", (long long)error.offset + 1, (int)why.size, why.data);
  if (error.problem == posline_Problem_line_end_unknown) {
    posline_Str why_closing = posline_Problem_message(error.problem);
    printf(" (%.*s)", (int)why_closing.size, why_closing.data);
  }

  printf("\n");
}

static int64_t now_ms(void) {
  struct timespec now;
  clock_gettime(CLOCK_MONOTONIC, &now);
  return (int64_t)now.tv_sec * 1000 + now.tv_nsec / 1000000;
}

// Waits for something to read. Returns 1 if it came before the deadline, 0 if not, or -1 with errno.
static int wait_for_input(int64_t deadline) {
  int64_t left = deadline - now_ms();
  if (left <= 0) return 0;
  int ready = poll(&(struct pollfd){.fd = STDIN_FILENO, .events = POLLIN}, 1, (int)left);
  return now_ms() < deadline ? ready : 0;
}

// Why a connection ends. `serve` only finds that out, and `end_connection` does all that follows from it.
typedef struct {
  enum {
    HUNG_UP,       // The sender's input ended between lines.
    READ_FAILED,
    LINE_DROPPED,  // A line never arrived whole.
    LINE_REFUSED,  // The bytes after a refused line may be part of a binary value.
  } cause;
  const char *why;            // For the log, unless it's HUNG_UP.
  posline_LineError refusal;  // For LINE_REFUSED.
} Ending;

// Runs and answers lines until the connection has to end.
static Ending serve(const posline_Tree *tree) {
  static uint8_t buffer[RECEIVE_LIMIT];
  size_t size = 0;
  int64_t deadline = 0;  // For the unfinished line in the buffer, if there is one.

  // Dropping a full buffer and reading on could run the rest of a binary value as commands.
  while (size < sizeof buffer) {
    // Without a limit, a stray size such as `#3500` would swallow the next lines in silence.
    int ready = size == 0 ? 1 : wait_for_input(deadline);
    if (ready == 0) return (Ending){LINE_DROPPED, .why = "a line was left unfinished"};

    ssize_t received = ready < 0 ? -1 : read(STDIN_FILENO, buffer + size, sizeof buffer - size);
    if (received < 0 && errno == EINTR) continue;
    if (received < 0) return (Ending){READ_FAILED, .why = strerror(errno)};
    if (received == 0 && size == 0) return (Ending){.cause = HUNG_UP};

    // A line that was cut off isn't run, since its `POS 1` may be the start of `POS 15`.
    if (received == 0) return (Ending){LINE_DROPPED, .why = "the last line was cut off"};
    bool was_idle = size == 0;
    size += received;

    size_t done = 0;
    posline_IntOrNone line;
    while ((line = posline_line_size((posline_Bytes){buffer + done, size - done})).is_some) {
      posline_CommandListOrLineError commands = posline_parse(tree, (posline_Bytes){buffer + done, line.value});
      if (commands.kind == posline_CommandListOrLineError_ok) {
        for (size_t i = 0; i < commands.ok.size; i++) execute(tree, &commands.ok.data[i]);
        posline_drop_CommandList(&commands.ok);
      } else if (commands.failed.problem == posline_Problem_line_end_unknown) {
        return (Ending){LINE_REFUSED, .why = "the next line can't be found", .refusal = commands.failed};
      } else {
        send_refusal(commands.failed);
      }

      done += line.value;
    }

    fflush(stdout);
    size -= done;
    memmove(buffer, buffer + done, size);

    // A new line's time starts here, once the lines before it have been run and answered.
    if (was_idle || done > 0) deadline = now_ms() + LINE_TIME_LIMIT_MS;
  }

  return (Ending){LINE_DROPPED, .why = "a line is too long"};
}

// Handles the alarm in `end_connection`, by failing any write that's still waiting on a socket.
static void stop_sending(int signal_number) {
  (void)signal_number;
  int saved = errno;
  shutdown(STDOUT_FILENO, SHUT_WR);
  errno = saved;
}

// Ends the connection, and returns the daemon's exit code.
static int end_connection(Ending ending) {
  // In these two cases no line is at fault, and every reply has been sent.
  if (ending.cause == HUNG_UP) return 0;
  if (ending.cause == READ_FAILED) {
    fprintf(stderr, "closing: %s\n", ending.why);
    return 1;
  }

  // Start the clock before writing, since the sender may never make room for the error. It may also
  // have gone, and a failed write mustn't cost the log.
  int64_t deadline = now_ms() + CLOSING_TIME_LIMIT_MS;
  signal(SIGPIPE, SIG_IGN);
  sigaction(SIGALRM, &(struct sigaction){.sa_handler = stop_sending, .sa_flags = SA_RESTART}, NULL);
  alarm(CLOSING_TIME_LIMIT_MS / 1000);

  // Tell the sender why, after any replies that it's still owed, and then tell the log.
  if (ending.cause == LINE_REFUSED) send_refusal(ending.refusal);
  else printf("error: %s\n", ending.why);
  fflush(stdout);
  fprintf(stderr, "closing: %s\n", ending.why);

  // Closing a socket that has input unread, or that gets more, resets it and loses replies. So end only
  // the daemon's side, and discard what comes until the sender hangs up. A pipe needs neither.
  bool is_socket = shutdown(STDOUT_FILENO, SHUT_WR) == 0;
  for (int ready; is_socket && (ready = wait_for_input(deadline)) != 0;) {
    static uint8_t discarded[RECEIVE_LIMIT];
    ssize_t received = ready < 0 ? -1 : read(STDIN_FILENO, discarded, sizeof discarded);
    if (received == 0 || (received < 0 && errno != EINTR)) break;
  }

  return 1;
}

int main(void) {
  posline_TreeOrTreeError tree = posline_Tree_new((posline_DeclarationSlice){declarations, COUNT(declarations)});
  if (tree.kind == posline_TreeOrTreeError_failed) {
    posline_Str why = posline_TreeProblem_message(tree.failed.problem);
    fprintf(stderr, "%s: %.*s\n", declarations[tree.failed.declaration].name.data, (int)why.size, why.data);
    return 1;
  }

  int exit_code = end_connection(serve(&tree.ok));
  posline_drop_Tree(&tree.ok);
  return exit_code;
}
