// Checks the method that each operation has.
import shaderstages { Graph, Operation, Value }

test "each shorthand applies its own operation, to its operands in order" {
  var g = Graph.new()
  a = g.setting("a", :vec3)
  b = g.setting("b", :vec3)
  c = g.setting("c", :vec3)
  x = g.setting("x", :float)
  y = g.setting("y", :float)
  m = g.setting("m", :mat3)
  sky = g.texture("sky", :texture_cube)
  on = g.switch("on")
  off = g.switch("off")

  operation = each(Operation.all)
  call: (Value, List<Value>) = match operation {
    :join => (g.join([a, x]), [a, x])
    :matrix => (g.matrix([a, b, c]), [a, b, c])
    :add => (g.add(a, b), [a, b])
    :subtract => (g.subtract(a, b), [a, b])
    :multiply => (g.multiply(a, b), [a, b])
    :divide => (g.divide(a, b), [a, b])
    :negate => (g.negate(a), [a])
    :abs => (g.abs(a), [a])
    :sign => (g.sign(a), [a])
    :floor => (g.floor(a), [a])
    :ceil => (g.ceil(a), [a])
    :fract => (g.fract(a), [a])
    :sqrt => (g.sqrt(a), [a])
    :exp => (g.exp(a), [a])
    :log => (g.log(a), [a])
    :sin => (g.sin(a), [a])
    :cos => (g.cos(a), [a])
    :tan => (g.tan(a), [a])
    :asin => (g.asin(a), [a])
    :acos => (g.acos(a), [a])
    :atan2 => (g.atan2(a, b), [a, b])
    :pow => (g.pow(a, b), [a, b])
    :mod => (g.mod(a, b), [a, b])
    :min => (g.min(a, b), [a, b])
    :max => (g.max(a, b), [a, b])
    :step => (g.step(a, b), [a, b])
    :clamp => (g.clamp(a, b, c), [a, b, c])
    :mix => (g.mix(a, b, c), [a, b, c])
    :smoothstep => (g.smoothstep(a, b, c), [a, b, c])
    :dx => (g.dx(a), [a])
    :dy => (g.dy(a), [a])
    :length => (g.length(a), [a])
    :distance => (g.distance(a, b), [a, b])
    :dot => (g.dot(a, b), [a, b])
    :cross => (g.cross(a, b), [a, b])
    :normalize => (g.normalize(a), [a])
    :reflect => (g.reflect(a, b), [a, b])
    :refract => (g.refract(a, b, x), [a, b, x])
    :transpose => (g.transpose(m), [m])
    :inverse => (g.inverse(m), [m])
    :determinant => (g.determinant(m), [m])
    :sample => (g.sample(sky, a), [sky, a])
    :sample_level => (g.sample_level(sky, a, x), [sky, a, x])
    :choose => (g.choose(on, a, b), [on, a, b])
    :less => (g.less(x, y), [x, y])
    :less_or_equal => (g.less_or_equal(x, y), [x, y])
    :greater => (g.greater(x, y), [x, y])
    :greater_or_equal => (g.greater_or_equal(x, y), [x, y])
    :equal => (g.equal(a, b), [a, b])
    :unequal => (g.unequal(a, b), [a, b])
    :and => (g.and(on, off), [on, off])
    :or => (g.or(on, off), [on, off])
    :not => (g.not(on), [on])
  }

  expect g.apply(operation, call.1) == call.0
}
