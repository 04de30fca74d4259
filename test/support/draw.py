"""Gives the cases in a JSON file to a real OpenGL ES driver, with no window. See ../driver.stet.

Exits with 77 if this machine has no such driver.
"""
import ctypes
import json
import math
import sys
from ctypes import byref, c_char_p, c_float, c_int, c_uint, c_void_p

EGL_PLATFORM_SURFACELESS, EGL_CLIENT_VERSION, EGL_NONE = 0x31DD, 0x3098, 0x3038
VERTEX_SHADER, FRAGMENT_SHADER, LINK_STATUS = 0x8B31, 0x8B30, 0x8B82
TRIANGLES, FLOAT, RGBA, RGBA32F, ARRAY_BUFFER, STATIC_DRAW = 4, 0x1406, 0x1908, 0x8814, 0x8892, 0x88E4
FRAMEBUFFER, RENDERBUFFER, COLOR_ATTACHMENT, COLOR_BUFFER_BIT = 0x8D40, 0x8D41, 0x8CE0, 0x4000
DEPTH_TEST, DEPTH_COMPONENT24, DEPTH_ATTACHMENT, DEPTH_BUFFER_BIT = 0x0B71, 0x81A6, 0x8D00, 0x100
LEQUAL = 0x0203
TEXTURE_UNIT, CUBE_FACE, NEAREST, LINEAR, CLAMP_TO_EDGE = 0x84C0, 0x8515, 0x2600, 0x2601, 0x812F
NEAREST_MIPMAP_LINEAR, LINEAR_MIPMAP_LINEAR = 0x2702, 0x2703
MAG_FILTER, MIN_FILTER, MAX_LEVEL, WRAPS = 0x2800, 0x2801, 0x813D, (0x2802, 0x2803, 0x8072)
TEXTURES = {"texture_2d": 0x0DE1, "texture_3d": 0x806F, "texture_cube": 0x8513}
TARGET_COUNT, LARGEST_WINDOW = 4, 64

# The model works in 64 bits, and GLSL lets a driver approximate functions such as asin.
TOLERANCE = 0.01

BACKGROUND, MARK = [-64.0] * 4, [64.0] * 4

# OpenGL ES can't read depths back. This covers the window at the far plane, so it marks just the
# pixels where no nearer depth was written.
FAR_VERTEX = """#version 300 es
void main() { gl_Position = vec4(gl_VertexID == 1 ? 3 : -1, gl_VertexID == 2 ? 3 : -1, 1, 1); }"""
FAR_PIXEL = f"""#version 300 es
out highp vec4 color;
void main() {{ color = vec4({MARK[0]}); }}"""


def open_driver():
    try:
        egl, gl = ctypes.CDLL("libEGL.so.1"), ctypes.CDLL("libGLESv2.so.2")
    except OSError:
        sys.exit(77)
    egl.eglGetPlatformDisplay.restype = egl.eglCreateContext.restype = c_void_p
    display = c_void_p(egl.eglGetPlatformDisplay(EGL_PLATFORM_SURFACELESS, None, None))
    if not egl.eglInitialize(display, None, None):
        sys.exit(77)
    context = egl.eglCreateContext(display, None, None, (c_int * 3)(EGL_CLIENT_VERSION, 3, EGL_NONE))
    if not context or not egl.eglMakeCurrent(display, None, None, c_void_p(context)):
        sys.exit(77)
    return gl


gl = open_driver()


def floats(items):
    return (c_float * len(items))(*items)


def generate(function):
    name = c_uint()
    function(1, byref(name))
    return name


def make_window(size):
    gl.glBindFramebuffer(FRAMEBUFFER, generate(gl.glGenFramebuffers))
    for target in range(TARGET_COUNT):
        buffer = generate(gl.glGenRenderbuffers)
        gl.glBindRenderbuffer(RENDERBUFFER, buffer)
        gl.glRenderbufferStorage(RENDERBUFFER, RGBA32F, size, size)
        gl.glFramebufferRenderbuffer(FRAMEBUFFER, COLOR_ATTACHMENT + target, RENDERBUFFER, buffer)
    attachments = range(COLOR_ATTACHMENT, COLOR_ATTACHMENT + TARGET_COUNT)
    gl.glDrawBuffers(TARGET_COUNT, (c_uint * TARGET_COUNT)(*attachments))
    gl.glClearColor(*map(c_float, BACKGROUND))
    depths = generate(gl.glGenRenderbuffers)
    gl.glBindRenderbuffer(RENDERBUFFER, depths)
    gl.glRenderbufferStorage(RENDERBUFFER, DEPTH_COMPONENT24, size, size)
    gl.glFramebufferRenderbuffer(FRAMEBUFFER, DEPTH_ATTACHMENT, RENDERBUFFER, depths)
    gl.glEnable(DEPTH_TEST)
    gl.glDepthFunc(LEQUAL)


def link(vertex, pixel):
    program, log, messages = gl.glCreateProgram(), ctypes.create_string_buffer(4096), b""
    for stage, text in (VERTEX_SHADER, vertex), (FRAGMENT_SHADER, pixel):
        shader = gl.glCreateShader(stage)
        gl.glShaderSource(shader, 1, byref(c_char_p(text.encode())), None)
        gl.glCompileShader(shader)
        gl.glGetShaderInfoLog(shader, len(log), None, log)
        messages += log.value
        gl.glAttachShader(program, shader)
    gl.glLinkProgram(program)
    is_linked = c_int()
    gl.glGetProgramiv(program, LINK_STATUS, byref(is_linked))
    gl.glGetProgramInfoLog(program, len(log), None, log)
    assert is_linked.value, (messages + log.value).decode()
    return program


def bind_attribute(location, columns, corners):
    items = [item for corner in corners for item in corner]
    rows = len(corners[0]) // columns
    gl.glBindBuffer(ARRAY_BUFFER, generate(gl.glGenBuffers))
    gl.glBufferData(ARRAY_BUFFER, ctypes.c_ssize_t(4 * len(items)), floats(items), STATIC_DRAW)
    for column in range(columns):
        gl.glEnableVertexAttribArray(location + column)
        offset = c_void_p(4 * rows * column)
        gl.glVertexAttribPointer(location + column, rows, FLOAT, 0, 4 * rows * columns, offset)


def set_level(type, level, size, color_of):
    """Fills one level of the bound texture. `color_of` takes a face and a texel's number."""
    for face in range(6 if type == "texture_cube" else 1):
        texels = floats([x for at in range(size**3) for x in color_of(face, at)])
        if type == "texture_3d":
            gl.glTexImage3D(TEXTURES[type], level, RGBA32F, size, size, size, 0, RGBA, FLOAT, texels)
        else:
            target = CUBE_FACE + face if type == "texture_cube" else TEXTURES[type]
            gl.glTexImage2D(target, level, RGBA32F, size, size, 0, RGBA, FLOAT, texels)


def bind_texture(unit, texture):
    """Makes a `Texture` as numbers.stet describes it."""
    type, alpha, levels = texture["type"], texture["alpha"], texture["levels"]
    right_alpha = texture.get("right_alpha", alpha)
    target, is_cube = TEXTURES[type], type == "texture_cube"
    gl.glActiveTexture(TEXTURE_UNIT + unit)
    gl.glBindTexture(target, generate(gl.glGenTextures))
    if is_cube:
        set_level(type, 0, 2, lambda face, _: (face, 0, 0, alpha))
    else:
        set_level(type, 0, 2, lambda _, at: (at & 1, at >> 1 & 1, at >> 2, right_alpha if at & 1 else alpha))
    set_level(type, 1, 1, lambda *_: (-1, -1, -1, -1))
    gl.glTexParameteri(target, MAX_LEVEL, levels - 1)
    gl.glTexParameteri(target, MAG_FILTER, NEAREST if is_cube else LINEAR)
    gl.glTexParameteri(target, MIN_FILTER, NEAREST_MIPMAP_LINEAR if is_cube else LINEAR_MIPMAP_LINEAR)
    for setting in WRAPS:
        gl.glTexParameteri(target, setting, CLAMP_TO_EDGE)


def supply(program, inputs, keeps_mesh):
    gl.glUseProgram(program)
    if not keeps_mesh:
        gl.glBindVertexArray(generate(gl.glGenVertexArrays))
    for unit, input in enumerate(inputs):
        type, items = input["type"], input["corners"][0]
        uniform = gl.glGetUniformLocation(program, input["identifier"].encode())
        if "location" in input:
            columns = int(type[3]) if type.startswith("mat") else 1
            if not keeps_mesh:
                bind_attribute(input["location"], columns, input["corners"])
        elif type in TEXTURES:
            bind_texture(unit, input["texture"])
            gl.glUniform1i(uniform, unit)
        elif type.startswith("mat"):
            getattr(gl, f"glUniformMatrix{type[3]}fv")(uniform, 1, 0, floats(items))
        else:
            getattr(gl, f"glUniform{len(items)}fv")(uniform, 1, floats(items))


def read_color(target, x, y):
    color = floats([0] * 4)
    gl.glReadBuffer(COLOR_ATTACHMENT + target)
    gl.glReadPixels(x, y, 1, 1, RGBA, FLOAT, color)
    assert gl.glGetError() == 0, "the driver reported an error"
    return list(color)


def check(case, far_program):
    program = link(case["vertex"], case["pixel"])
    if not case["pixels"]:
        return
    supply(program, case["inputs"], case["keeps_mesh"])
    size = math.isqrt(len(case["pixels"]))
    gl.glViewport(0, 0, size, size)
    gl.glClear(COLOR_BUFFER_BIT | DEPTH_BUFFER_BIT)
    gl.glDrawArrays(TRIANGLES, 0, 3)
    for at, colors in enumerate(case["pixels"]):
        for target, expected in enumerate([BACKGROUND] * TARGET_COUNT if colors is None else colors):
            color = read_color(target, at % size, at // size)
            is_close = all(abs(x - y) < TOLERANCE for x, y in zip(color, expected))
            assert is_close, f"color {target} of pixel {at} is {color}, and should be {expected}"

    # A program with no colors leaves them undefined, and Mesa may write the last mark again.
    gl.glClear(COLOR_BUFFER_BIT)
    gl.glUseProgram(far_program)
    gl.glDrawArrays(TRIANGLES, 0, 3)
    for at, colors in enumerate(case["pixels"]):
        has_depth = read_color(0, at % size, at // size) != MARK
        assert has_depth == (colors is not None), f"pixel {at} has {'a' if has_depth else 'no'} depth"


def main():
    make_window(LARGEST_WINDOW)
    far_program = link(FAR_VERTEX, FAR_PIXEL)
    with open(sys.argv[1]) as file:
        cases = json.load(file)
    for case in cases:
        try:
            check(case, far_program)
        except AssertionError as error:
            sys.exit(f"{case['vertex']}\n{case['pixel']}\n{case['title']}: {error}")
    print(f"The driver agreed on all {len(cases)} cases.")


if __name__ == "__main__":
    main()
